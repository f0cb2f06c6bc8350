// Where the wells are at first. Shallow ones crowd the heart of the plain, and the springs lie far
// out in the badlands, where nobody goes in a good year.
import random
import shading { vec2 }
import ./land { Land, fertility }
import ./well { Kind, Well }

const shallow_kinds: [Kind; 12] = [
  :pool, :pan, :pan, :pan, :pool, :pan, :pan, :pan, :pan, :pool, :pan, :pan,
]

pub fn first_wells(land: Land, edit rng: random.Rng) -> List<Well> {
  claim every well in result { well.drunk == 0 }

  var wells = List<Well>()
  for corner in [vec2(-690, -260), vec2(690, -260), vec2(-690, 290), vec2(690, 290)] {
    wells.push(Well(land.nearest_place(corner), :spring))
  }

  var fertile = land.all_places().filter(place => fertility(land.places[place]) > 0.45)
  rng.shuffle(edit fertile)
  for kind in shallow_kinds {
    free = fertile.first_where(place => wells.all(well => is_clear_of(well, place, land)))
    wells.push(Well(free else break, kind))
  }

  wells
}

// There's grazing between any two wells, and a long dry road to a spring.
fn is_clear_of(well: Well, place: Size, land: Land) -> Bool {
  land.distances[place][well.place] > if well.kind == :spring { 330 } else { 160 }
}
