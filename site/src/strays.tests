// Strays who have gathered at water get their drink. Whom they join is in rules/population.tests.
import ./game { Game }
import ./rules/elephant { Elephant }
import ./rules/tap { Tap }
import ./story/names
import ./world_helpers { fill, in_year_54, place_of, run_to, well_named }

fn elephants_named(game: Game, wanted: [Str]) -> List<Elephant> {
  game.world.savanna.elephants().filter(she => wanted.has(names.of_elephant(she.id)))
}

test "the last two of the Ebony family drink at the well where they join the Baobab family" {
  var game = in_year_54()
  fill(edit game, "Moon Spring")
  well = place_of(game.world, "Warthog Pan")
  game.apply(Tap(:dig, well))
  game.world.savanna.plan_drought(55)
  run_to(edit game, 59)
  var before = copy game
  while game.world.savanna.herds().any(herd => names.of_family(herd.id) == "Ebony family") {
    before = game
    game.step()
  }

  (were, are) = (elephants_named(before, ["Efua", "Oni"]), elephants_named(game, ["Efua", "Oni"]))
  expect game.world.savanna.today().year == 59 and are.size == 2
  expect are.sum(she => she.drunk) - were.sum(she => she.drunk) == 1100
  expect are.all(she => she.thirst == 0 and she.beads.last()?.place == well)
  expect well_named(game.world, "Warthog Well").water == 3670 - 1100
  expect well_named(game.world, "Warthog Well").drunk
    == well_named(before.world, "Warthog Well").drunk + 1100
  expect game.world.journal.lines.last()?.text
    == "What's left of the Ebony family joins the Baobab family."

  run_to(edit game, 60)
  expect elephants_named(game, ["Efua", "Oni"]).size == 2
}
