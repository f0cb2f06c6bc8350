import shading { vec2 }
import ./reckoning/helpers { expect_same_history, latest, place_of, run_to }
import ./scene/ink { Ink }
import ./scene/walker { Walker }
import ./state { first_seed }

test "any land opens with families on it, and runs through its first drought" {
  set_time_limit(2m)
  for seed in 0..40 {
    var world = World(seed * 24_989)
    expect world.savanna.herds().size >= 4
    for _ in 0..8 * ticks_per_year { world.step() }
    expect world.cast.walkers.size == world.savanna.elephants().size
  }
}

// Any change to the rules changes every land's history. If this fails, pick another `first_seed`.
test "in the opening drought, old memories lead five families to water, and the sixth has to search" {
  var savanna = World(first_seed).savanna
  expect savanna.herds().size == 6
  for _ in 0..8 * ticks_per_year { savanna.step() }

  var led = Set<Int>(), searching = Set<Int>()
  for event in savanna.take_events() {
    match event.what {
      :drank(place, some(recall))
        if place == recall.memory.place and event.year - recall.memory.year > 40 =>
          _ = led.add(event.herd)
      :began_exploring => _ = searching.add(event.herd)
      else => {}
    }
  }

  expect led.size == 5 and searching.size == 1 and not searching.any(herd => led.has(herd))
}

test "an elephant's beads leave the picture soon after she dies, and her bones after thirty years" {
  var world = World(1)
  while world.remains.is_empty() { world.step() }
  id = world.remains[0].body.id
  expect world.savanna.find(id) is none and not world.cast.walkers.has(id)

  var inks = List<Ink>()
  world.animate(5)
  world.remains[0].add_beads(edit inks)
  expect inks.is_empty()

  for _ in 0..31 * ticks_per_year { world.step() }
  expect world.remains.all(remains => remains.body.id != id)
}

test "bones don't float on a well" {
  world = World(1)
  spring = world.ponds[0].at
  (wet, dry) =
    (Walker { id: 1, at: spring, age: 60 }, Walker { id: 2, at: spring + vec2(60, 0), age: 60 })
  expect Remains { body: wet, memories: [], seconds: 9 }.bones(world.ponds).alpha == 0
  expect Remains { body: dry, memories: [], seconds: 9 }.bones(world.ponds).alpha == 1
}

test "on the opening land, digging saves each family that finds a pan or a pool dry in the drought" {
  var savanna = World(first_seed).savanna, rescues = 0
  for _ in 0..8 * ticks_per_year {
    savanna.step()
    for event in savanna.take_events() {
      :found_dry(place) = event.what else continue
      well = savanna.country.find_well(place) else panic("only a well is found dry")
      if savanna.country.wells[well].kind == :spring { continue }
      var rescued = copy savanna
      rescued.dig(place)
      expect next_drink(edit rescued, event.herd) == place
      rescues += 1
    }
  }

  expect rescues > 0
}

// Where a family drinks next, if it does so within a year.
fn next_drink(edit savanna: Savanna, herd: Int) -> Size? {
  for _ in 0..ticks_per_year {
    savanna.step()
    for event in savanna.take_events() {
      if event.herd == herd and event.what is :drank(place, _) { return place }
    }
  }

  none
}

fn expect_same_world(one: World, other: World) {
  expect_same_history(one.savanna, other.savanna)
  expect one.season == other.season and one.remains == other.remains
  expect one.cast == other.cast and one.ponds == other.ponds
}

test "trying again returns to the start of the year before the drought, and the same years follow" {
  var world = World(first_seed)
  run_to(edit world, 54)
  expect world.year_to_try_from() is none
  at_54 = copy world
  last_year = each(57, 70, 100)
  run_to(edit world, last_year)
  first_try = copy world
  expect world.year_to_try_from() == 54 and world.remains != at_54.remains

  world.try_again()
  expect_same_world(world, at_54)
  expect world.journal.lines.is_empty() and world.tries.current is none

  run_to(edit world, last_year)
  expect_same_world(world, first_try)
  expect world.savanna.country.climate.plan == first_try.savanna.country.climate.plan
  expect latest(world) == latest(first_try)
}

test "going back undoes later digging and filling, however often, and leaves what came before" {
  var world = World(first_seed)
  world.dig(place_of(world, "Kudu Pan"))
  run_to(edit world, 54)
  at_54 = copy world
  for year in [56, 54, 63, 55] {
    world.dig(place_of(world, "Heron Pool"))
    world.fill_in(place_of(world, "Moon Spring"))
    bare = world.savanna.country.land.all_places()
      .filter(place => world.savanna.country.find_well(place) is none)
    world.dig(bare[0])
    world.settle(1)
    run_to(edit world, year)
    world.try_again()
    expect_same_world(world, at_54)
  }
}

test "a drought in the first new year goes back to the land's opening, and is still planned" {
  var world = World(first_seed)
  world.savanna.set_year(53, 90)
  run_to(edit world, 56)
  world.try_again()
  expect_same_world(world, World(first_seed))
  expect world.savanna.country.climate.plan[..6] == [90, 62, 84, 92, 88, 80]
}

test "the story gives a reckoning's totals once, as it closes, after all else of that new year" {
  var world = World(first_seed)
  run_to(edit world, 60)
  expect world.journal.lines.map(line => (line.text, line.opens_reckoning))[1..] == [
    ("Chiku dies at 61.", false),
    (
      "The reckoning of years 55 to 59: 40 began, no newcomers, 2 died of thirst, 1 of age, 37 living.",
      true,
    ),
  ]

  world.animate(13)
  while world.savanna.today().year < 63 {
    world.step()
    expect not world.journal.lines.any(line => line.opens_reckoning)
  }
}
