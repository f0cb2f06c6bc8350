import ../camera { camera_of }
import ../rules/savanna { ticks_per_year }
import ../state { first_seed }

test "the Baobab family gains its red bead as it drinks at Moon Spring in year 58" {
  var world = World(first_seed)
  camera = camera_of(1000.0, 600.0)
  while of_families(world, camera, []).any(tag => not tag.has_red_bead) { world.step() }
  baobab = world.savanna.herds()[0]
  expect names.of_family(baobab.id) == "Baobab family" and baobab.activity == :drinking
  expect names.of_well(world.savanna.country, baobab.place) == "Moon Spring"
  expect world.savanna.today().year == 58
}

test "a family loses its red bead with the last member who holds one" {
  var world = World(first_seed)
  camera = camera_of(1000.0, 600.0)
  for _ in 0..25 {
    world.savanna.plan_good_years()
    for _ in 0..ticks_per_year { world.step() }
    expect of_families(world, camera, []).map(tag => tag.has_red_bead) == world.savanna.herds()
      .map(herd => herd.family.members.any(member => member.beads.any(bead => bead.dryness >= 75)))
  }

  expect of_families(world, camera, []).all(tag => not tag.has_red_bead)
}

test "names that meet are stacked, and one with room stays where it is" {
  name = Plot { x: 100.0, y: 50.0, width: 60.0, height: 17.0 }
  expect name.clear_of([Plot { ..name, x: 160.0 }, Plot { ..name, y: 33.0 }]) == name
  expect name.clear_of([Plot { ..name, y: 68.0 }, Plot { ..name, x: 159.0 }]).y == 86.0
}

test "a name is pulled in from the side of the view, unless its family is out of sight" {
  name = Plot { x: 0.0, y: 50.0, width: 60.0, height: 17.0 }
  expect [-5.0, 5.0, 100.0, 315.0, 325.0].map(x => Plot { ..name, x }.within(320.0).x)
    == [-5.0, 30.0, 100.0, 290.0, 325.0]
}
