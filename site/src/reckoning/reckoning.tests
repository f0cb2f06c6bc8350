import ../game { Game }
import ../rules/savanna { ticks_per_year }
import ../rules/tap { Tap }
import ../state { first_seed }
import ../world_helpers { dig, figures, fill, in_year_54, latest, run_to }

test "left alone, the opening drought is reckoned over years 55 to 59" {
  var game = in_year_54()
  expect game.tries.current is none

  run_to(edit game, 60)
  closed = latest(game)
  expect (closed.first_year, closed.last_year, closed.stage) == (55, 59, :closed)
  expect figures(closed) == (40, 0, 2, 1, 37)

  // Chiku dies as year 60 begins.
  chiku = closed.roll.entries.first_where(entry => names.of_elephant(entry.id) == "Chiku")
    else panic("she began")
  expect chiku.death is none and game.world.savanna.find(chiku.id) is none

  dig(edit game, "Heron Pool")
  run_to(edit game, 70)
  expect latest(game) == closed
}

test "with the springs filled, strangers and calves are newcomers, and the weak die after the rains" {
  var game = in_year_54()
  for name in ["Moon", "Leopard", "Honey", "Echo"] { fill(edit game, "{name} Spring") }

  run_to(edit game, 60)
  reckoning = latest(game)
  expect figures(reckoning) == (40, 7, 37, 1, 9)
  expect reckoning.journeys.all((_, journey) => journey.drinks.is_empty())
  deaths = reckoning.roll.entries.filter_map(entry => entry.death)
  expect deaths.count(death => death.tick / ticks_per_year == 59) == 11
}

test "a survivor who joins another family and then dies is counted with the one that she began in" {
  (marula, tamarind) = (2, 4)
  var game = Game(6)
  while game.tries.current?.journeys.get(marula)?.joined is none { game.step() }
  at_joining = latest(game)
  survivors = at_joining.roll.members(marula).filter(entry => entry.death is none)
  expect survivors.map(entry => game.world.savanna.find(entry.id).map(found => found.0.id))
    == [tamarind, tamarind]

  // The drought goes on until it takes one of the two.
  for ahead in 1..=10 {
    game.world.savanna.set_year(game.world.savanna.today().year + ahead, 90)
  }

  for well in copy game.world.savanna.country.wells { game.apply(Tap(:fill, well.place)) }
  while survivors.all(entry => game.world.savanna.find(entry.id) is not none) { game.step() }
  reckoning = latest(game)
  members = reckoning.roll.members(marula)
  expect (members.size, members.count(entry => entry.death is none)) == (7, 1)
  expect reckoning.journeys[marula].joined == tamarind
  expect reckoning.journeys[marula].drinks == at_joining.journeys[marula].drinks
  for survivor in survivors {
    expect reckoning.roll.entries.count(entry => entry.id == survivor.id) == 1
    expect not reckoning.roll.members(tamarind).any(entry => entry.id == survivor.id)
  }
}

// The first and last years of the latest reckoning and whether it's open, once these years have
// come from year 81 on.
fn span_after(rain: [Dryness]) -> (Size, Size, Bool) {
  var game = Game(first_seed)
  run_to(edit game, 80)
  for ahead, dryness in rain { game.world.savanna.set_year(81 + ahead, dryness) }
  run_to(edit game, 80 + rain.size)
  reckoning = latest(game)
  (reckoning.first_year, reckoning.last_year, reckoning.is_open())
}

test span_after {
  [74]                 => (55, 59, false)
  [75]                 => (81, 81, true)
  [90, 30]             => (81, 82, true)
  [90, 54, 30]         => (81, 82, false)
  [90, 30, 60]         => (81, 82, false)
  [90, 55, 60, 30]     => (81, 84, true)
  [90, 30, 90, 30, 30] => (81, 84, false)
  [90, 30, 30, 90]     => (84, 84, true)
}
