// Strays who have gathered at water get their drink. Whom they join is in rules/population.tests.
import ./rules/elephant { Elephant }
import ./rules/tap { Tap }
import ./story/names
import ./world { World }
import ./world_helpers { fill, in_year_54, place_of, run_to, well_named }

fn elephants_named(world: World, wanted: [Str]) -> List<Elephant> {
  world.savanna.elephants().filter(she => wanted.has(names.of_elephant(she.id)))
}

test "the last two of the Ebony family drink at the well where they join the Baobab family" {
  var world = in_year_54()
  fill(edit world, "Moon Spring")
  well = place_of(world, "Warthog Pan")
  world.apply(Tap(:dig, well))
  world.savanna.plan_drought(55)
  run_to(edit world, 59)
  var before = copy world
  while world.savanna.herds().any(herd => names.of_family(herd.id) == "Ebony family") {
    before = world
    world.step()
  }

  (were, are) = (elephants_named(before, ["Efua", "Oni"]), elephants_named(world, ["Efua", "Oni"]))
  expect world.savanna.today().year == 59 and are.size == 2
  expect are.sum(she => she.drunk) - were.sum(she => she.drunk) == 1100
  expect are.all(she => she.thirst == 0 and she.beads.last()?.place == well)
  expect well_named(world, "Warthog Well").water == 3670 - 1100
  expect well_named(world, "Warthog Well").drunk == well_named(before, "Warthog Well").drunk + 1100
  expect world.journal.lines.last()?.text
    == "What's left of the Ebony family joins the Baobab family."

  run_to(edit world, 60)
  expect elephants_named(world, ["Efua", "Oni"]).size == 2
}
