import ../rules/savanna { ticks_per_year }
import ../rules/tap { Tap }
import ../state { first_seed }
import ../world { World }
import ../world_helpers { dig, figures, fill, in_year_54, latest, run_to }

test "left alone, the opening drought is reckoned over years 55 to 59" {
  var world = in_year_54()
  expect world.tries.current is none

  run_to(edit world, 60)
  closed = latest(world)
  expect (closed.first_year, closed.last_year, closed.stage) == (55, 59, :closed)
  expect figures(closed) == (40, 0, 2, 1, 37)

  // Chiku dies as year 60 begins.
  chiku = closed.roll.entries.first_where(entry => names.of_elephant(entry.id) == "Chiku")
    else panic("she began")
  expect chiku.death is none and world.savanna.find(chiku.id) is none

  dig(edit world, "Heron Pool")
  run_to(edit world, 70)
  expect latest(world) == closed
}

test "with the springs filled, strangers and calves are newcomers, and the weak die after the rains" {
  var world = in_year_54()
  for name in ["Moon", "Leopard", "Honey", "Echo"] { fill(edit world, "{name} Spring") }

  run_to(edit world, 60)
  reckoning = latest(world)
  expect figures(reckoning) == (40, 7, 37, 1, 9)
  expect reckoning.journeys.all((_, journey) => journey.drinks.is_empty())
  deaths = reckoning.roll.entries.filter_map(entry => entry.death)
  expect deaths.count(death => death.tick / ticks_per_year == 59) == 11
}

test "a survivor who joins another family and then dies is counted with the one that she began in" {
  (marula, tamarind) = (2, 4)
  var world = World(6)
  while world.tries.current?.journeys.get(marula)?.joined is none { world.step() }
  at_joining = latest(world)
  survivors = at_joining.roll.members(marula).filter(entry => entry.death is none)
  expect survivors.map(entry => world.savanna.find(entry.id).map(found => found.0.id))
    == [tamarind, tamarind]

  // The drought goes on until it takes one of the two.
  for ahead in 1..=10 {
    world.savanna.set_year(world.savanna.today().year + ahead, 90)
  }

  for well in copy world.savanna.country.wells { world.apply(Tap(:fill, well.place)) }
  while survivors.all(entry => world.savanna.find(entry.id) is not none) { world.step() }
  reckoning = latest(world)
  members = reckoning.roll.members(marula)
  expect (members.size, members.count(entry => entry.death is none)) == (7, 1)
  expect reckoning.journeys[marula].joined == tamarind
  expect reckoning.journeys[marula].drinks == at_joining.journeys[marula].drinks
  for survivor in survivors {
    expect reckoning.roll.entries.count(entry => entry.id == survivor.id) == 1
    expect not reckoning.roll.members(tamarind).any(entry => entry.id == survivor.id)
  }
}

// The first and last years of the latest reckoning and whether it's open, once these years have
// come from year 81 on.
fn span_after(rain: [Dryness]) -> (Size, Size, Bool) {
  var world = World(first_seed)
  run_to(edit world, 80)
  for ahead, dryness in rain { world.savanna.set_year(81 + ahead, dryness) }
  run_to(edit world, 80 + rain.size)
  reckoning = latest(world)
  (reckoning.first_year, reckoning.last_year, reckoning.is_open())
}

test span_after {
  [74]                 => (55, 59, false)
  [75]                 => (81, 81, true)
  [90, 30]             => (81, 82, true)
  [90, 54, 30]         => (81, 82, false)
  [90, 30, 60]         => (81, 82, false)
  [90, 55, 60, 30]     => (81, 84, true)
  [90, 30, 90, 30, 30] => (81, 84, false)
  [90, 30, 30, 90]     => (84, 84, true)
}
