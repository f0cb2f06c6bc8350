import ./helpers { elephant_with }

// Elephants five years apart, with ids from `first_id`, who each remember the place with their id.
fn herd_of(id: Int, size: Int, first_id: Size, place: Size) -> Herd {
  members = List.filled_by(size, k => elephant_with(first_id + k, k * 5 - 55, [(first_id + k, 80)]))
  Herd(id, Family(members), place, place)
}

fn ids(herd: Herd) -> List<Int> { herd.family.members.map(member => member.id) }

test "a full family splits, and those who leave take their memories with them" {
  var country = Country(1), population = Population { herds: [herd_of(1, largest_family, 10, 0)] }
  population.split_the_largest(edit country)
  [stayers, leavers] = population.herds else panic("there should be two")
  expect ids(stayers) == [10, 11, 13, 15] and ids(leavers) == [12, 14, 16]
  expect leavers.family.remembers(12) and not stayers.family.remembers(12)
}

test "strays join a family at the same place and no other, and bring their memories" {
  var country = Country(1)
  var population = Population {
    herds: [herd_of(1, 5, 10, 7), herd_of(2, 2, 20, 0), herd_of(3, 5, 30, 0)],
  }

  population.take_in_strays(edit country)
  expect population.herds.map(ids) == [[10, 11, 12, 13, 14], [30, 20, 31, 21, 32, 33, 34]]
  expect population.herds[1].family.remembers(20)
}
