import ./climate { Dryness }
import ./helpers { elephant_with, ids }

// Elephants five years apart, with ids from `first_id`, who each remember the place with their id.
fn herd_of(id: Int, size: Int, first_id: Size, place: Size) -> Herd {
  members = List.filled_by(size, k => elephant_with(first_id + k, k * 5 - 55, [(first_id + k, 80)]))
  Herd(id, Family(members), place, place)
}

test "a full family splits, and those who leave take their memories with them" {
  var country = Country(1), population = Population { herds: [herd_of(1, largest_family, 10, 0)] }
  population.split_the_largest(edit country)
  [stayers, leavers] = population.herds else panic("there should be two")
  expect ids(stayers) == [10, 11, 13, 15] and ids(leavers) == [12, 14, 16]
  expect leavers.family.remembers(12) and not stayers.family.remembers(12)
}

test "strays join a family at the same place and no other, and bring their memories" {
  var country = Country(1)
  var population = Population {
    herds: [herd_of(1, 5, 10, 7), herd_of(2, 2, 20, 0), herd_of(3, 5, 30, 0)],
  }

  population.take_in_strays(edit country)
  expect population.herds.map(ids) == [[10, 11, 12, 13, 14], [30, 20, 31, 21, 32, 33, 34]]
  expect population.herds[1].family.remembers(20)
}

test "strays join a family though other strays, who have met nobody, are ahead of them in the list" {
  var country = Country(1)
  var population = Population {
    herds: [herd_of(1, 1, 10, 7), herd_of(2, 2, 20, 0), herd_of(3, 3, 30, 0)],
  }

  population.take_in_strays(edit country)
  expect population.herds.map(ids) == [[10], [30, 20, 31, 21, 32]]
}

test "nobody joins a family that's still on the road to that place, or from the road herself" {
  var country = Country(1), walker = herd_of(1, each(2, 5), 10, 0)
  while walker.leg is none { walker.step(edit country) }
  waiting = herd_of(2, 7 - walker.family.members.size, 20, walker.place)
  var population = Population { herds: [walker, waiting] }
  population.take_in_strays(edit country)
  expect population.herds.size == 2
}

test "the dead are taken out wherever they stand in the family, and what they drank still counts" {
  var country = Country(1), drunk = 0
  born = [-80, -72, -59, -40, -30, -20, -10, -3]
  var family = Family(List.filled_by(8, k => elephant_with(k, born[k], [(k, 80)])))
  for _ in 0..37 { family.pass_month() }
  var herd = Herd(1, family, 0, 0)
  bury_the_dead(edit herd, edit country, edit drunk)
  expect ids(herd) == [2, 3, 4, 5, 6] and drunk == 30
}

test "an elephant that has water lives to between 60 and 72" {
  lifespans = List.filled_by(13, id => {
    var age = 0
    while cause_of_death(Elephant(id, 0), age) is none { age += 1 }
    age
  })

  expect lifespans.min() == 60 and lifespans.max() == 72
}

fn strangers_come(herd_count: Size, dryness: Dryness) -> Bool {
  var country = Country(1)
  var population = Population { herds: List.filled_by(herd_count, k => herd_of(k, 3, k * 3, 0)) }
  country.climate.set_year(1, dryness)
  country.climate.turn_year()
  population.pass_year(edit country)
  population.herds.size > herd_count
}

test strangers_come {
  0, 0  => true
  3, 39 => true
  3, 40 => false
  4, 0  => false
}
