// What any test needs to play a whole world, and to ask about it. A test of the page has
// page_helpers.tests too.
import ./game { Game }
import ./reckoning/reckoning { Reckoning }
import ./reckoning/roll { Totals }
import ./rules/savanna { Savanna, ticks_per_year }
import ./rules/tap { Tap }
import ./rules/well { Well }
import ./state { first_seed }
import ./story/names
import ./world { World }

// ## Playing

// Runs until this year has just begun.
pub fn run_to(edit game: Game, year: Int) {
  while game.world.savanna.tick < year * ticks_per_year { game.step() }
}

// The opening land, where Try again leaves it.
pub fn in_year_54() -> Game {
  var game = Game(first_seed)
  run_to(edit game, 54)
  game
}

pub fn dig(edit game: Game, well: Str) { game.apply(Tap(:dig, place_of(game.world, well))) }

pub fn fill(edit game: Game, well: Str) { game.apply(Tap(:fill, place_of(game.world, well))) }

// ## Asking

pub fn well_named(world: World, name: Str) -> Well {
  country = world.savanna.country
  country.wells.first_where(well => names.of_well(country, well.place) == name)
    else panic("there's no {name}")
}

pub fn place_of(world: World, name: Str) -> Size { well_named(world, name).place }

pub fn bare_places(world: World) -> List<Size> {
  country = world.savanna.country
  country.land.all_places().filter(place => country.well_at(place) is none)
}

pub fn can_undo(game: Game) -> Bool { game.world.savanna.tap_to_undo() is not none }

pub fn latest(game: Game) -> Reckoning { game.tries.current else panic("the rains have failed") }

// Began, newcomers, died of thirst, died of age, and living.
pub fn figures(reckoning: Reckoning) -> (Int, Int, Int, Int, Int) {
  Totals { began, newcomers, died_of_thirst, died_of_age, living } = reckoning.roll.totals()
  (began, newcomers, died_of_thirst, died_of_age, living)
}

// ## Comparing

// Compares all but the rain that's planned.
pub fn expect_same_history(one: Savanna, other: Savanna) {
  (here, there) = (one.country, other.country)
  expect one.tick == other.tick and here.climate.record == there.climate.record
  expect one.herds().map(herd => (herd.id, herd.place, herd.leg, herd.walked, herd.home))
    == other.herds().map(herd => (herd.id, herd.place, herd.leg, herd.walked, herd.home))
  expect one.herds().map(herd => (herd.activity, herd.pause, herd.found_dry, herd.family.following))
    == other.herds().map(herd => (herd.activity, herd.pause, herd.found_dry, herd.family.following))
  expect one.elephants().map(she => (she.id, she.born, she.thirst, she.drunk, she.beads))
    == other.elephants().map(she => (she.id, she.born, she.thirst, she.drunk, she.beads))
  expect here.wells == there.wells and here.trails == there.trails
  expect here.rng.stand_in() == there.rng.stand_in()
}

pub fn expect_same_world(one: World, other: World) {
  expect_same_history(one.savanna, other.savanna)
  expect one.season == other.season and one.remains == other.remains
  expect one.cast == other.cast and one.ponds == other.ponds
}
