import ./climate { Dryness, Today }
import ./elephant { Elephant }
import ./herd { Herd }
import ./well { Well }

// An elephant that has drunk at each of these places, in a year of that dryness.
pub fn elephant_with(id: Int, born: Int, visits: [(Size, Dryness)]) -> Elephant {
  var elephant = Elephant(id, born)
  for year, (place, dryness) in visits {
    var well = Well(place, :spring)
    elephant.pass_month()
    elephant.drink(edit well, Today { year, dryness })
  }

  elephant
}

pub fn ids(herd: Herd) -> List<Int> { herd.family.members.map(member => member.id) }
