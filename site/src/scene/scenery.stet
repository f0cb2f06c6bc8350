// Where the trees and rocks stand. They keep clear of every road and of every place where a well
// could be dug.
import random
import shading { Vec2, noise, vec2 }
import ../rules/country { Country }
import ../rules/land { Land, fertility, random_point }
import ./flora { Kind, Prop }

pub fn scatter(country: Country, seed: Int) -> List<Prop> {
  var rng = random.new(seed), props = List<Prop>()
  for well in country.wells.filter(well => well.kind == :spring) {
    add_palms(edit props, country.land.places[well.place], edit rng)
  }

  // The scenery runs on well past the last place, to fill a window of any shape.
  for _ in 0..2600 {
    at = random_point(edit rng) * vec2(1.5, 2)
    kind = what_grows(at, F32(rng.float())) else continue
    if is_in_the_way(at, country.land) or props.any(prop => (prop.at - at).length() < 17) {
      continue
    }

    props.push(Prop { kind, at, size: 0.7 + F32(rng.float()) * 0.55, seed: F32(rng.float()) })
  }

  props
}

fn add_palms(edit props: List<Prop>, spring: Vec2, edit rng: random.Rng) {
  for offset in [vec2(-50, -26), vec2(-30, -37), vec2(42, -32)] {
    (size, seed) = rng.float32_pair()
    props.push(Prop { kind: :palm, at: spring + offset, size: 0.75 + size * 0.35, seed })
  }
}

// Trees grow in groves and rocks lie in heaps, with open ground between them.
fn what_grows(at: Vec2, chance: F32) -> Kind? {
  (fertile, thicket) = (fertility(at), noise(at * 0.008 + vec2(70, 20)))
  if chance < 0.012 and fertile < 0.7 { return :baobab }
  if chance < (0.04 + fertile * 0.75) * thicket * thicket { return :acacia }
  if chance > 0.93 - fertile * 0.12 { return :bush }
  if fertile < 0.2 and thicket < 0.3 and chance > 0.45 { return :rock }
  none
}

// A tree needs more room in front of a place than behind it, or its crown would hide the water.
fn is_in_the_way(at: Vec2, land: Land) -> Bool {
  samples: [F32; 3] = [0.35, 0.5, 0.65]
  land.places.any(place => (place + vec2(0, 18) - at).length() < 66)
    or land.roads.any(
      road => samples.any(along => (land.point_on_road(road, along) - at).length() < 22)
    )
}
