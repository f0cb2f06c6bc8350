// Where each member of a family stands: in line on the road, round a well, or spread out to graze.
import math { pi }
import shading { Vec2, direction, random, vec2 }
import ../rules/country { Country }
import ../rules/herd { Herd }
import ./ground { slant }
import ./pond { radius_of }
import ./walker { Station }

const footprint_spacing: F32 = 3
const footprints_between_walkers = 9
const most_footprints = 16 * footprints_between_walkers

// `footprints` has the way that the head of the line has come since it last stopped, newest first.
pub type Procession { footprints: List<Vec2> = [] }

pub fn Procession.new() -> Procession { Procession {} }

fn is_on_the_move(herd: Herd) -> Bool { herd.activity is :roaming(_) | :seeking }

pub fn Procession.follow(edit self, herd: Herd, country: Country) {
  if not is_on_the_move(herd) { return @footprints.clear() }
  head = herd.position(country.land)
  if @footprints.first() is some(last) and (head - last).length() < footprint_spacing { return }
  @footprints.insert(0, head)
  @footprints.truncate(most_footprints)
}

// The ids of a family from front to back. Whoever remembers the way goes first, or else the eldest,
// and the small ones walk between the big ones.
pub fn marching_order(herd: Herd) -> List<Int> {
  ids = herd.family.members.map(member => member.id)
  mixed = List.filled_by(ids.size, k => ids[if k % 2 == 0 { k / 2 } else { ids.size - 1 - k / 2 }])
  mixed.sorted_by(id => id != herd.family.following?.leader)
}

// `rank` is a place in the marching order, and `at` is where that elephant is now.
pub fn Procession.station(
  self,
  herd: Herd,
  country: Country,
  rank: Size,
  id: Int,
  at: Vec2,
) -> Station {
  head = herd.position(country.land)
  match herd.activity {
    :roaming(_) | :seeking => @in_line(head, rank, at, herd.is_exploring())
    :grazing => at_pasture(head, rank, herd.id)
    :gathering | :drinking | :puzzled => round_well(herd, country, rank, id)
  }
}

// Each waits until the line is long enough to have a place for it. Explorers sniff the wind.
fn Procession.in_line(self, head: Vec2, rank: Size, at: Vec2, is_exploring: Bool) -> Station {
  trunk: F32 = if is_exploring and rank % 2 == 0 { 1 } else { 0 }
  if rank == 0 { return Station { at: head, faces: head, trunk } }
  behind = rank * footprints_between_walkers + 3
  footprint = @footprints.get(behind) else return Station { at, faces: head, trunk }
  aside = (@footprints[behind - 5] - footprint).normalize_or_zero().perpendicular() * vec2(1.9, 1)
  Station { at: footprint + aside * (if rank % 2 == 0 { -4 } else { 6 }), faces: head, trunk }
}

// Turning by this much each time spreads points evenly around a center.
const golden_angle: F32 = 2.4

fn at_pasture(center: Vec2, rank: Size, herd_id: Int) -> Station {
  outward = direction(F32(rank) * golden_angle + F32(herd_id % 64)) * vec2(1, slant)
  at = center + outward * (F32(rank) + 0.6).sqrt() * 27
  Station { at, faces: at + outward, trunk: -1 }
}

// They stand to the left and right, where their trunks can be seen to reach the water.
fn round_well(herd: Herd, country: Country, rank: Size, id: Int) -> Station {
  center = country.land.places[herd.place]
  radius = country.well_at(herd.place).map(well => radius_of(well.kind)) else 30
  row = rank / 2
  spread = F32((row + 1) / 2) * (if row % 2 == 0 { 0.56 } else { -0.56 })
  angle = F32(rank % 2) * pi + spread + (random(herd.id) - 0.5) * 0.5
  at = center + direction(angle) * vec2(1, slant * 1.1) * (radius + 8 + random(id) * 13)
  Station { at, faces: center, trunk: if herd.activity == :puzzled { 1 } else { -1 } }
}
