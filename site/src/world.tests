import shading { vec2 }
import ./rules/elephant { Elephant }
import ./rules/well { Kind }
import ./scene/ink { Ink }
import ./scene/walker { Walker }
import ./state { first_seed }
import ./story/account
import ./tool { Tool }
import ./world_helpers {
  bare_places, can_undo, dig, expect_same_history, expect_same_world, figures, fill, in_year_54,
  latest, place_of, run_to, well_named,
}

test "any land opens with families on it, and runs through its first drought" {
  set_time_limit(2m)
  for seed in 0..40 {
    var world = World(seed * 24_989)
    expect world.savanna.herds().size >= 4
    for _ in 0..8 * ticks_per_year { world.step() }
    expect world.cast.walkers.size == world.savanna.elephants().size
  }
}

// Any change to the rules changes every land's history. If this fails, pick another `first_seed`.
test "in the opening drought, old memories lead five families to water, and the sixth has to search" {
  var savanna = World(first_seed).savanna
  expect savanna.herds().size == 6
  for _ in 0..8 * ticks_per_year { savanna.step() }

  var led = Set<Int>(), searching = Set<Int>()
  for event in savanna.take_events() {
    match event.what {
      :drank(place, some(recall))
        if place == recall.memory.place and event.year - recall.memory.year > 40 =>
          _ = led.add(event.herd)
      :began_exploring => _ = searching.add(event.herd)
      else => {}
    }
  }

  expect led.size == 5 and searching.size == 1 and not searching.any(herd => led.has(herd))
}

test "an elephant's beads leave the picture soon after she dies, and her bones after thirty years" {
  var world = World(1)
  while world.remains.is_empty() { world.step() }
  id = world.remains[0].body.id
  expect world.savanna.find(id) is none and not world.cast.walkers.has(id)

  var inks = List<Ink>()
  world.animate(5)
  world.remains[0].add_beads(edit inks)
  expect inks.is_empty()

  for _ in 0..31 * ticks_per_year { world.step() }
  expect world.remains.all(remains => remains.body.id != id)
}

test "bones don't float on a well" {
  world = World(1)
  spring = world.ponds[0].at
  (wet, dry) =
    (Walker { id: 1, at: spring, age: 60 }, Walker { id: 2, at: spring + vec2(60, 0), age: 60 })
  expect Remains { body: wet, memories: [], seconds: 9 }.bones(world.ponds).alpha == 0
  expect Remains { body: dry, memories: [], seconds: 9 }.bones(world.ponds).alpha == 1
}

test "on the opening land, digging saves each family that finds a pan or a pool dry in the drought" {
  var savanna = World(first_seed).savanna, rescues = 0
  for _ in 0..8 * ticks_per_year {
    savanna.step()
    for event in savanna.take_events() {
      :found_dry(place) = event.what else continue
      well = savanna.country.find_well(place) else panic("only a well is found dry")
      if savanna.country.wells[well].kind == :spring { continue }
      var rescued = copy savanna
      rescued.dig(place)
      expect next_drink(edit rescued, event.herd) == place
      rescues += 1
    }
  }

  expect rescues > 0
}

// Where a family drinks next, if it does so within a year.
fn next_drink(edit savanna: Savanna, herd: Int) -> Size? {
  for _ in 0..ticks_per_year {
    savanna.step()
    for event in savanna.take_events() {
      if event.herd == herd and event.what is :drank(place, _) { return place }
    }
  }

  none
}

fn elephants_named(world: World, wanted: [Str]) -> List<Elephant> {
  world.savanna.elephants().filter(she => wanted.has(names.of_elephant(she.id)))
}

test "the last two of the Ebony family drink at the well where they join the Baobab family" {
  var world = in_year_54()
  fill(edit world, "Moon Spring")
  well = place_of(world, "Warthog Pan")
  world.dig(well)
  world.savanna.plan_drought(55)
  run_to(edit world, 59)
  var before = copy world
  while world.savanna.herds().any(herd => names.of_family(herd.id) == "Ebony family") {
    before = world
    world.step()
  }

  (were, are) = (elephants_named(before, ["Efua", "Oni"]), elephants_named(world, ["Efua", "Oni"]))
  expect world.savanna.today().year == 59 and are.size == 2
  expect are.sum(she => she.drunk) - were.sum(she => she.drunk) == 1100
  expect are.all(she => she.thirst == 0 and she.beads.last()?.place == well)
  expect well_named(world, "Warthog Well").water == 3670 - 1100
  expect well_named(world, "Warthog Well").drunk == well_named(before, "Warthog Well").drunk + 1100
  expect world.journal.lines.last()?.text
    == "What's left of the Ebony family joins the Baobab family."

  run_to(edit world, 60)
  expect elephants_named(world, ["Efua", "Oni"]).size == 2
}

test "trying again returns to the start of the year before the drought, and the same years follow" {
  var world = in_year_54()
  expect world.year_to_try_from() is none
  at_54 = copy world
  last_year = each(57, 70, 100)
  run_to(edit world, last_year)
  first_try = copy world
  expect world.year_to_try_from() == 54 and world.remains != at_54.remains

  world.try_again()
  expect_same_world(world, at_54)
  expect world.journal.lines.is_empty() and world.tries.current is none

  run_to(edit world, last_year)
  expect_same_world(world, first_try)
  expect world.savanna.country.climate.plan == first_try.savanna.country.climate.plan
  expect latest(world) == latest(first_try)
}

test "going back undoes later digging and filling, however often, and leaves what came before" {
  var world = World(first_seed)
  dig(edit world, "Kudu Pan")
  run_to(edit world, 54)
  at_54 = copy world
  for year in [56, 54, 63, 55] {
    dig(edit world, "Heron Pool")
    fill(edit world, "Moon Spring")
    world.dig(bare_places(world)[0])
    world.settle(1)
    run_to(edit world, year)
    world.try_again()
    expect_same_world(world, at_54)
  }
}

test "a drought in the first new year goes back to the land's opening, and is still planned" {
  var world = World(first_seed)
  world.savanna.set_year(53, 90)
  run_to(edit world, 56)
  world.try_again()
  expect_same_world(world, World(first_seed))
  expect world.savanna.country.climate.plan[..6] == [90, 62, 84, 92, 88, 80]
}

test "the story gives a reckoning's totals once, as it closes, after all else of that new year" {
  var world = World(first_seed)
  run_to(edit world, 60)
  expect world.journal.lines.map(line => (line.text, line.opens_reckoning))[1..] == [
    ("Chiku dies at 61.", false),
    (
      "The reckoning of years 55 to 59: 40 began, no newcomers, 2 died of thirst, 1 of age, 37 living.",
      true,
    ),
  ]

  world.animate(13)
  while world.savanna.today().year < 63 {
    world.step()
    expect not world.journal.lines.any(line => line.opens_reckoning)
  }
}

// ## Undo

test "a spring that's filled and taken back at once has all its water, and the try is unspoiled" {
  var world = in_year_54()
  expect not can_undo(world)
  fill(edit world, "Honey Spring")
  world.undo()
  spring = well_named(world, "Honey Spring")
  expect spring.is_open and spring.water == 5000 and not can_undo(world)

  run_to(edit world, 60)
  expect figures(latest(world)) == (40, 0, 2, 1, 37)
  expect account.works(latest(world)) == "You dug and filled nothing."
}

test "any tap that's taken back before the world moves on gives the same history as none" {
  set_time_limit(2m)
  var untapped = in_year_54()
  var world = copy untapped
  for year in 55..=61 {
    for place in world.savanna.country.land.all_places() {
      world.dig(place)
      world.undo()
      if world.savanna.country.find_well(place) is none { continue }
      world.fill_in(place)
      world.undo()
    }

    run_to(edit world, year)
    run_to(edit untapped, year)
    expect_same_world(world, untapped)
    expect world.tries == untapped.tries and world.journal == untapped.journal
  }
}

test "bare ground loses its pond and its name, which the next new well takes" {
  var world = in_year_54()
  (bare, ponds) = (bare_places(world), world.ponds.map(pond => pond.at))
  world.dig(bare[0])
  if each(true, false) { world.settle(1) }
  expect place_of(world, "Weaver Well") == bare[0]
  world.undo()
  expect bare_places(world) == bare and world.ponds.map(pond => pond.at) == ponds

  world.dig(bare[1])
  world.settle(1)
  expect place_of(world, "Weaver Well") == bare[1]
  expect world.ponds.map(pond => pond.at) == ponds + [world.savanna.country.land.places[bare[1]]]
}

test "only the latest of two digs is taken back" {
  var world = in_year_54()
  for name in ["Heron Pool", "Jackal Pool"] { dig(edit world, name) }
  world.undo()
  expect well_named(world, "Jackal Pool").water == 3528 and not can_undo(world)
  expect well_named(world, "Heron Well").kind == :dug
  run_to(edit world, 55)
  expect account.works(latest(world)) == "You dug Heron Well."
}

test "a pool that's taken back a year later is as if it had been left alone" {
  var world = in_year_54()
  var left_alone = copy world
  dig(edit world, "Heron Pool")
  run_to(edit world, 55)
  run_to(edit left_alone, 55)
  world.undo()
  expect well_named(world, "Heron Pool").water == 1366
  expect well_named(world, "Heron Pool") == well_named(left_alone, "Heron Pool")
  run_to(edit world, 56)
  expect well_named(world, "Heron Pool").water == 0
}

test "a spring that's taken back in the drought is full, and the try no longer lists it" {
  var world = in_year_54()
  fill(edit world, "Echo Spring")
  run_to(edit world, 57)
  expect account.works(latest(world)) == "You filled Echo Spring."
  world.undo()
  spring = well_named(world, "Echo Spring")
  expect spring.is_open and spring.water == 5000
  run_to(edit world, 60)
  expect account.works(latest(world)) == "You dug and filled nothing."
  expect figures(latest(world)).4 == 37
}

test "a fill is taken back after its reckoning has closed, which doesn't change" {
  var world = in_year_54()
  fill(edit world, "Echo Spring")
  run_to(edit world, 61)
  closed = latest(world)
  world.undo()
  expect well_named(world, "Echo Spring").is_open and latest(world) == closed
  expect account.works(closed) == "You filled Echo Spring."
}

test "a dig stands once it has watered a family that would have found the pool dry" {
  var world = in_year_54()
  dig(edit world, "Oryx Pool")
  run_to(edit world, 55)
  expect can_undo(world)
  for year in [58, 70] {
    run_to(edit world, year)
    expect not can_undo(world)
  }
}

test "going back leaves nothing to undo of a later tap" {
  var world = in_year_54()
  fill(edit world, "Echo Spring")
  run_to(edit world, 55)
  world.try_again()
  expect not can_undo(world)
}

test "going back leaves an earlier tap that still stands, which can be taken back from that moment" {
  var world = World(first_seed)
  fill(edit world, "Echo Spring")
  run_to(edit world, 55)
  dig(edit world, "Heron Pool")
  if each(true, false) { world.undo() }
  world.try_again()
  expect not well_named(world, "Echo Spring").is_open
  earlier = copy world.tries.earlier
  world.undo()
  expect well_named(world, "Echo Spring") == well_named(in_year_54(), "Echo Spring")
  expect world.tries.earlier == earlier and not can_undo(world)
}

fn run_into_54(edit world: World) {
  run_to(edit world, 54)
  for _ in 0..100 { world.step() }
}

test "a spring that was filled as the land opened and taken back in year 54 is open in every try" {
  var world = World(first_seed)
  fill(edit world, "Honey Spring")
  run_into_54(edit world)
  world.undo()
  run_to(edit world, 60)
  for _ in 0..2 {
    world.try_again()
    spring = well_named(world, "Honey Spring")
    expect spring.is_open and spring.water == 5000 and not can_undo(world)
    run_to(edit world, 60)
    expect figures(latest(world)) == (40, 0, 2, 1, 37)
  }
}

test "an early fill that's taken back after going back stays so, and the first try keeps its dead" {
  var world = World(first_seed)
  fill(edit world, "Honey Spring")
  run_to(edit world, 60)
  expect figures(latest(world)).2 == 14
  world.try_again()
  expect not well_named(world, "Honey Spring").is_open and can_undo(world)

  world.undo()
  run_to(edit world, 60)
  world.try_again()
  expect well_named(world, "Honey Spring").is_open and not can_undo(world)
  expect world.tries.earlier.map(one => figures(one.reckoning).2) == [14, 2]
}

test "an early dig stays taken back, though another tap has come since" {
  var world = World(first_seed)
  dig(edit world, "Heron Pool")
  run_into_54(edit world)
  world.undo()
  fill(edit world, "Moon Spring")
  run_to(edit world, 60)
  world.try_again()
  expect well_named(world, "Heron Pool").water == 3528
  expect well_named(world, "Moon Spring").is_open and not can_undo(world)
}

test "going back shows no trace of a tap that was taken back, even for a moment" {
  var world = World(first_seed), left_alone = World(first_seed)
  if each(true, false) {
    fill(edit world, "Honey Spring")
  } else {
    world.dig(world.savanna.country.land.nearest_place(vec2(-450, 350)))
  }

  world.settle(1)
  left_alone.settle(1)
  run_to(edit world, 55)
  world.undo()
  world.try_again()
  run_to(edit left_alone, 54)
  expect_same_history(world.savanna, left_alone.savanna)
  expect world.ponds == left_alone.ponds
}

// The viewer may do each of these things, in this order.
data Round { tap: (Bool, u8)?, sends_drought: Bool, ticks: u16, undoes: Bool, goes_back: Bool }

fn kinds_of(savanna: Savanna) -> List<(Size, Kind, Bool)> {
  savanna.country.wells.map(well => (well.place, well.kind, well.is_open))
}

test "the land shows just the taps that still stand, however often the viewer goes back" (
  rounds: [Round; 8],
) {
  set_time_limit(8m)
  var world = World(first_seed)
  opening = copy world.savanna

  // Each has its tick, whether it's a dig, and its place.
  var standing = List<(Int, Bool, Size)>()
  for round in rounds {
    if round.tap is some((is_digging, site)) {
      tool: Tool = if is_digging { :dig } else { :fill }
      places = tool.sites(world.savanna.country)
      place = places[Int(site) % places.size]
      if is_digging { world.dig(place) } else { world.fill_in(place) }
      standing.push((world.savanna.tick, is_digging, place))
    }

    if round.sends_drought { world.savanna.plan_drought(world.savanna.today().year + 1) }
    for _ in 0..ticks_per_year / 2 + Int(round.ticks) % (2 * ticks_per_year) { world.step() }
    if round.undoes and can_undo(world) {
      world.undo()
      _ = standing.pop()
    }

    if round.goes_back and world.year_to_try_from() is not none {
      world.try_again()
      standing.retain(tap => tap.0 < world.savanna.tick)
    }

    var expected = copy opening
    for (_, is_digging, place) in standing {
      if is_digging { expected.dig(place) } else { expected.fill_in(place) }
    }

    expect kinds_of(world.savanna) == kinds_of(expected)
  }
}
