import ../rules/savanna { Savanna, ticks_per_year }
import ../story/names
import ../world { World }
import ./reckoning { Reckoning }
import ./roll { Totals }

// Runs until this year has just begun.
pub fn run_to(edit world: World, year: Int) {
  while world.savanna.tick < year * ticks_per_year { world.step() }
}

pub fn latest(world: World) -> Reckoning { world.tries.current else panic("the rains have failed") }

// Began, newcomers, died of thirst, died of age, and living.
pub fn figures(reckoning: Reckoning) -> (Int, Int, Int, Int, Int) {
  Totals { began, newcomers, died_of_thirst, died_of_age, living } = reckoning.roll.totals()
  (began, newcomers, died_of_thirst, died_of_age, living)
}

pub fn place_of(world: World, name: Str) -> Size {
  country = world.savanna.country
  well = country.wells.first_where(found => names.of_well(country, found.place) == name)
  well?.place else panic("there's no {name}")
}

// Compares all but the rain that's planned.
pub fn expect_same_history(one: Savanna, other: Savanna) {
  (here, there) = (one.country, other.country)
  expect one.tick == other.tick and here.climate.record == there.climate.record
  expect one.herds().map(herd => (herd.id, herd.place, herd.leg, herd.walked, herd.home))
    == other.herds().map(herd => (herd.id, herd.place, herd.leg, herd.walked, herd.home))
  expect one.herds().map(herd => (herd.activity, herd.pause, herd.found_dry, herd.family.following))
    == other.herds().map(herd => (herd.activity, herd.pause, herd.found_dry, herd.family.following))
  expect one.elephants().map(she => (she.id, she.born, she.thirst, she.drunk, she.beads))
    == other.elephants().map(she => (she.id, she.born, she.thirst, she.drunk, she.beads))
  expect here.wells == there.wells and here.trails == there.trails
  expect here.rng.stand_in() == there.rng.stand_in()
}
