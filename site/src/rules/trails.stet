// How worn each road is. Feet wear a road, and grass heals it.
import ./climate { Dryness }
import ./land { Land, Leg }

pub const stretches_per_road = 10
pub const fully_worn = 10_000

pub type Wear = Int where 0 <= it <= fully_worn

// `wear` has each road's stretches in turn.
pub type Trails { pub readonly wear: List<Wear> }

pub fn Trails.new(land: Land) -> Trails {
  Trails { wear: List.filled(land.roads.size * stretches_per_road, 0) }
}

// One step of a family's, `walked` along this leg.
pub fn Trails.tread(edit self, land: Land, leg: Leg, walked: F32) {
  along = land.along_road(leg, walked)
  stretch = (along * stretches_per_road).to_int_clamped(0, stretches_per_road - 1)
  edit wear = @wear[leg.road * stretches_per_road + stretch]
  wear += (fully_worn - wear) * 2 / max(leg.length, 2)
}

// The wetter the year, the faster the grass comes back. Nothing heals in a drought. The last trace
// goes slowest, so an old road can still be made out a lifetime later.
pub fn Trails.pass_year(edit self, dryness: Dryness) {
  growth = max(70 - dryness, 0)
  for edit wear in @wear { wear -= wear * growth * (wear + 2000) / 3_000_000 }
}
