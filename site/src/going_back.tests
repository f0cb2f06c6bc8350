// Try again puts the world back as it was. What it does with an undone tap is in undo.tests.
import ./game { Game }
import ./rules/tap { Tap }
import ./state { first_seed }
import ./world { World }
import ./world_helpers { bare_places, dig, expect_same_world, fill, in_year_54, latest, run_to }

test "trying again returns to the start of the year before the drought, and the same years follow" {
  var game = in_year_54()
  expect game.year_to_try_from() is none
  at_54 = copy game
  last_year = each(57, 70, 100)
  run_to(edit game, last_year)
  first_try = copy game
  expect game.year_to_try_from() == 54 and game.world.remains != at_54.world.remains

  game.try_again()
  expect_same_world(game.world, at_54.world)
  expect game.world.journal.lines.is_empty() and game.tries.current is none

  run_to(edit game, last_year)
  expect_same_world(game.world, first_try.world)
  expect game.world.savanna.country.climate.plan == first_try.world.savanna.country.climate.plan
  expect latest(game) == latest(first_try)
}

test "going back undoes later digging and filling, however often, and leaves what came before" {
  var game = Game(first_seed)
  dig(edit game, "Kudu Pan")
  run_to(edit game, 54)
  at_54 = copy game
  for year in [56, 54, 63, 55] {
    dig(edit game, "Heron Pool")
    fill(edit game, "Moon Spring")
    game.apply(Tap(:dig, bare_places(game.world)[0]))
    game.world.settle(1)
    run_to(edit game, year)
    game.try_again()
    expect_same_world(game.world, at_54.world)
  }
}

test "a drought in the first new year goes back to the land's opening, and is still planned" {
  var game = Game(first_seed)
  game.world.savanna.set_year(53, 90)
  run_to(edit game, 56)
  game.try_again()
  expect_same_world(game.world, World(first_seed))
  expect game.world.savanna.country.climate.plan[..6] == [90, 62, 84, 92, 88, 80]
}
