// Undo takes back the latest tap, and going back never brings it back.
import shading { vec2 }
import ./rules/savanna { Savanna, ticks_per_year }
import ./rules/tap { Act, Tap }
import ./rules/well { Kind }
import ./state { first_seed }
import ./story/account
import ./tool { Tool }
import ./world { World }
import ./world_helpers {
  bare_places, can_undo, dig, expect_same_history, expect_same_world, figures, fill, in_year_54,
  latest, place_of, run_to, well_named,
}

test "a spring that's filled and taken back at once has all its water, and the try is unspoiled" {
  var world = in_year_54()
  expect not can_undo(world)
  fill(edit world, "Honey Spring")
  world.undo()
  spring = well_named(world, "Honey Spring")
  expect spring.is_open and spring.water == 5000 and not can_undo(world)

  run_to(edit world, 60)
  expect figures(latest(world)) == (40, 0, 2, 1, 37)
  expect account.taps(latest(world)) == "You dug and filled nothing."
}

test "any tap that's taken back before the world moves on gives the same history as none" {
  set_time_limit(2m)
  var untapped = in_year_54()
  var world = copy untapped
  for year in 55..=61 {
    for place in world.savanna.country.land.all_places() {
      world.apply(Tap(:dig, place))
      world.undo()
      if world.savanna.country.well_at(place) is none { continue }
      world.apply(Tap(:fill, place))
      world.undo()
    }

    run_to(edit world, year)
    run_to(edit untapped, year)
    expect_same_world(world, untapped)
    expect world.tries == untapped.tries and world.journal == untapped.journal
  }
}

test "bare ground loses its pond and its name, which the next new well takes" {
  var world = in_year_54()
  (bare, ponds) = (bare_places(world), world.ponds.map(pond => pond.at))
  world.apply(Tap(:dig, bare[0]))
  if each(true, false) { world.settle(1) }
  expect place_of(world, "Weaver Well") == bare[0]
  world.undo()
  expect bare_places(world) == bare and world.ponds.map(pond => pond.at) == ponds

  world.apply(Tap(:dig, bare[1]))
  world.settle(1)
  expect place_of(world, "Weaver Well") == bare[1]
  expect world.ponds.map(pond => pond.at) == ponds + [world.savanna.country.land.places[bare[1]]]
}

test "only the latest of two digs is taken back" {
  var world = in_year_54()
  for name in ["Heron Pool", "Jackal Pool"] { dig(edit world, name) }
  world.undo()
  expect well_named(world, "Jackal Pool").water == 3528 and not can_undo(world)
  expect well_named(world, "Heron Well").kind == :dug
  run_to(edit world, 55)
  expect account.taps(latest(world)) == "You dug Heron Well."
}

test "a pool that's taken back a year later is as if it had been left alone" {
  var world = in_year_54()
  var left_alone = copy world
  dig(edit world, "Heron Pool")
  run_to(edit world, 55)
  run_to(edit left_alone, 55)
  world.undo()
  expect well_named(world, "Heron Pool").water == 1366
  expect well_named(world, "Heron Pool") == well_named(left_alone, "Heron Pool")
  run_to(edit world, 56)
  expect well_named(world, "Heron Pool").water == 0
}

test "a spring that's taken back in the drought is full, and the try no longer lists it" {
  var world = in_year_54()
  fill(edit world, "Echo Spring")
  run_to(edit world, 57)
  expect account.taps(latest(world)) == "You filled Echo Spring."
  world.undo()
  spring = well_named(world, "Echo Spring")
  expect spring.is_open and spring.water == 5000
  run_to(edit world, 60)
  expect account.taps(latest(world)) == "You dug and filled nothing."
  expect figures(latest(world)).4 == 37
}

test "a fill is taken back after its reckoning has closed, which doesn't change" {
  var world = in_year_54()
  fill(edit world, "Echo Spring")
  run_to(edit world, 61)
  closed = latest(world)
  world.undo()
  expect well_named(world, "Echo Spring").is_open and latest(world) == closed
  expect account.taps(closed) == "You filled Echo Spring."
}

test "a dig stands once it has watered a family that would have found the pool dry" {
  var world = in_year_54()
  dig(edit world, "Oryx Pool")
  run_to(edit world, 55)
  expect can_undo(world)
  for year in [58, 70] {
    run_to(edit world, year)
    expect not can_undo(world)
  }
}

// ## Undo and going back

test "going back leaves nothing to undo of a later tap" {
  var world = in_year_54()
  fill(edit world, "Echo Spring")
  run_to(edit world, 55)
  world.try_again()
  expect not can_undo(world)
}

test "going back leaves an earlier tap that still stands, which can be taken back from that moment" {
  var world = World(first_seed)
  fill(edit world, "Echo Spring")
  run_to(edit world, 55)
  dig(edit world, "Heron Pool")
  if each(true, false) { world.undo() }
  world.try_again()
  expect not well_named(world, "Echo Spring").is_open
  earlier = copy world.tries.earlier
  world.undo()
  expect well_named(world, "Echo Spring") == well_named(in_year_54(), "Echo Spring")
  expect world.tries.earlier == earlier and not can_undo(world)
}

fn run_into_54(edit world: World) {
  run_to(edit world, 54)
  for _ in 0..100 { world.step() }
}

test "a spring that was filled as the land opened and taken back in year 54 is open in every try" {
  var world = World(first_seed)
  fill(edit world, "Honey Spring")
  run_into_54(edit world)
  world.undo()
  run_to(edit world, 60)
  for _ in 0..2 {
    world.try_again()
    spring = well_named(world, "Honey Spring")
    expect spring.is_open and spring.water == 5000 and not can_undo(world)
    run_to(edit world, 60)
    expect figures(latest(world)) == (40, 0, 2, 1, 37)
  }
}

test "an early fill that's taken back after going back stays so, and the first try keeps its dead" {
  var world = World(first_seed)
  fill(edit world, "Honey Spring")
  run_to(edit world, 60)
  expect figures(latest(world)).2 == 14
  world.try_again()
  expect not well_named(world, "Honey Spring").is_open and can_undo(world)

  world.undo()
  run_to(edit world, 60)
  world.try_again()
  expect well_named(world, "Honey Spring").is_open and not can_undo(world)
  expect world.tries.earlier.map(one => figures(one.reckoning).2) == [14, 2]
}

test "an early dig stays taken back, though another tap has come since" {
  var world = World(first_seed)
  dig(edit world, "Heron Pool")
  run_into_54(edit world)
  world.undo()
  fill(edit world, "Moon Spring")
  run_to(edit world, 60)
  world.try_again()
  expect well_named(world, "Heron Pool").water == 3528
  expect well_named(world, "Moon Spring").is_open and not can_undo(world)
}

test "going back shows no trace of a tap that was taken back, even for a moment" {
  var world = World(first_seed), left_alone = World(first_seed)
  if each(true, false) {
    fill(edit world, "Honey Spring")
  } else {
    world.apply(Tap(:dig, world.savanna.country.land.nearest_place(vec2(-450, 350))))
  }

  world.settle(1)
  left_alone.settle(1)
  run_to(edit world, 55)
  world.undo()
  world.try_again()
  run_to(edit left_alone, 54)
  expect_same_history(world.savanna, left_alone.savanna)
  expect world.ponds == left_alone.ponds
}

// The viewer may do each of these things, in this order.
data Round { tap: (Act, u8)?, sends_drought: Bool, ticks: u16, undoes: Bool, goes_back: Bool }

fn kinds_of(savanna: Savanna) -> List<(Size, Kind, Bool)> {
  savanna.country.wells.map(well => (well.place, well.kind, well.is_open))
}

test "the land shows just the taps that still stand, however often the viewer goes back" (
  rounds: [Round; 8],
) {
  set_time_limit(8m)
  var world = World(first_seed)
  opening = copy world.savanna

  // Each has the tick when it was made.
  var standing = List<(Int, Tap)>()
  for round in rounds {
    if round.tap is some((act, site)) {
      tool: Tool = if act == :dig { :dig } else { :fill }
      places = tool.sites(world.savanna.country)
      tap = Tap(act, places[Int(site) % places.size])
      world.apply(tap)
      standing.push((world.savanna.tick, tap))
    }

    if round.sends_drought { world.savanna.plan_drought(world.savanna.today().year + 1) }
    for _ in 0..ticks_per_year / 2 + Int(round.ticks) % (2 * ticks_per_year) { world.step() }
    if round.undoes and can_undo(world) {
      world.undo()
      _ = standing.pop()
    }

    if round.goes_back and world.year_to_try_from() is not none {
      world.try_again()
      standing.retain(((tick, _)) => tick < world.savanna.tick)
    }

    var expected = copy opening
    for (_, tap) in standing { expected.apply(tap) }
    expect kinds_of(world.savanna) == kinds_of(expected)
  }
}
