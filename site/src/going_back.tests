// Try again puts the world back as it was. What it does with an undone tap is in undo.tests.
import ./rules/tap { Tap }
import ./state { first_seed }
import ./world { World }
import ./world_helpers { bare_places, dig, expect_same_world, fill, in_year_54, latest, run_to }

test "trying again returns to the start of the year before the drought, and the same years follow" {
  var world = in_year_54()
  expect world.year_to_try_from() is none
  at_54 = copy world
  last_year = each(57, 70, 100)
  run_to(edit world, last_year)
  first_try = copy world
  expect world.year_to_try_from() == 54 and world.remains != at_54.remains

  world.try_again()
  expect_same_world(world, at_54)
  expect world.journal.lines.is_empty() and world.tries.current is none

  run_to(edit world, last_year)
  expect_same_world(world, first_try)
  expect world.savanna.country.climate.plan == first_try.savanna.country.climate.plan
  expect latest(world) == latest(first_try)
}

test "going back undoes later digging and filling, however often, and leaves what came before" {
  var world = World(first_seed)
  dig(edit world, "Kudu Pan")
  run_to(edit world, 54)
  at_54 = copy world
  for year in [56, 54, 63, 55] {
    dig(edit world, "Heron Pool")
    fill(edit world, "Moon Spring")
    world.apply(Tap(:dig, bare_places(world)[0]))
    world.settle(1)
    run_to(edit world, year)
    world.try_again()
    expect_same_world(world, at_54)
  }
}

test "a drought in the first new year goes back to the land's opening, and is still planned" {
  var world = World(first_seed)
  world.savanna.set_year(53, 90)
  run_to(edit world, 56)
  world.try_again()
  expect_same_world(world, World(first_seed))
  expect world.savanna.country.climate.plan[..6] == [90, 62, 84, 92, 88, 80]
}
