// Undo takes back the latest tap, and going back never brings it back.
import shading { vec2 }
import ./game { Game }
import ./rules/savanna { Savanna, ticks_per_year }
import ./rules/tap { Act, Tap }
import ./rules/well { Kind }
import ./state { first_seed }
import ./story/account
import ./tool { Tool }
import ./world_helpers {
  bare_places, can_undo, dig, expect_same_history, expect_same_world, figures, fill, in_year_54,
  latest, place_of, run_to, well_named,
}

test "a spring that's filled and taken back at once has all its water, and the try is unspoiled" {
  var game = in_year_54()
  expect not can_undo(game)
  fill(edit game, "Honey Spring")
  game.undo()
  spring = well_named(game.world, "Honey Spring")
  expect spring.is_open and spring.water == 5000 and not can_undo(game)

  run_to(edit game, 60)
  expect figures(latest(game)) == (40, 0, 2, 1, 37)
  expect account.taps(latest(game)) == "You dug and filled nothing."
}

test "any tap that's taken back before the world moves on gives the same history as none" {
  set_time_limit(2m)
  var untapped = in_year_54()
  var game = copy untapped
  for year in 55..=61 {
    for place in game.world.savanna.country.land.all_places() {
      game.apply(Tap(:dig, place))
      game.undo()
      if game.world.savanna.country.well_at(place) is none { continue }
      game.apply(Tap(:fill, place))
      game.undo()
    }

    run_to(edit game, year)
    run_to(edit untapped, year)
    expect_same_world(game.world, untapped.world)
    expect game.tries == untapped.tries and game.world.journal == untapped.world.journal
  }
}

test "bare ground loses its pond and its name, which the next new well takes" {
  var game = in_year_54()
  (bare, ponds) = (bare_places(game.world), game.world.ponds.map(pond => pond.at))
  game.apply(Tap(:dig, bare[0]))
  if each(true, false) { game.world.settle(1) }
  expect place_of(game.world, "Weaver Well") == bare[0]
  game.undo()
  expect bare_places(game.world) == bare and game.world.ponds.map(pond => pond.at) == ponds

  game.apply(Tap(:dig, bare[1]))
  game.world.settle(1)
  expect place_of(game.world, "Weaver Well") == bare[1]
  expect game.world.ponds.map(pond => pond.at)
    == ponds + [game.world.savanna.country.land.places[bare[1]]]
}

test "only the latest of two digs is taken back" {
  var game = in_year_54()
  for name in ["Heron Pool", "Jackal Pool"] { dig(edit game, name) }
  game.undo()
  expect well_named(game.world, "Jackal Pool").water == 3528 and not can_undo(game)
  expect well_named(game.world, "Heron Well").kind == :dug
  run_to(edit game, 55)
  expect account.taps(latest(game)) == "You dug Heron Well."
}

test "a pool that's taken back a year later is as if it had been left alone" {
  var game = in_year_54()
  var left_alone = copy game
  dig(edit game, "Heron Pool")
  run_to(edit game, 55)
  run_to(edit left_alone, 55)
  game.undo()
  expect well_named(game.world, "Heron Pool").water == 1366
  expect well_named(game.world, "Heron Pool") == well_named(left_alone.world, "Heron Pool")
  run_to(edit game, 56)
  expect well_named(game.world, "Heron Pool").water == 0
}

test "a spring that's taken back in the drought is full, and the try no longer lists it" {
  var game = in_year_54()
  fill(edit game, "Echo Spring")
  run_to(edit game, 57)
  expect account.taps(latest(game)) == "You filled Echo Spring."
  game.undo()
  spring = well_named(game.world, "Echo Spring")
  expect spring.is_open and spring.water == 5000
  run_to(edit game, 60)
  expect account.taps(latest(game)) == "You dug and filled nothing."
  expect figures(latest(game)).4 == 37
}

test "a fill is taken back after its reckoning has closed, which doesn't change" {
  var game = in_year_54()
  fill(edit game, "Echo Spring")
  run_to(edit game, 61)
  closed = latest(game)
  game.undo()
  expect well_named(game.world, "Echo Spring").is_open and latest(game) == closed
  expect account.taps(closed) == "You filled Echo Spring."
}

test "a dig stands once it has watered a family that would have found the pool dry" {
  var game = in_year_54()
  dig(edit game, "Oryx Pool")
  run_to(edit game, 55)
  expect can_undo(game)
  for year in [58, 70] {
    run_to(edit game, year)
    expect not can_undo(game)
  }
}

// ## Undo and going back

test "going back leaves nothing to undo of a later tap" {
  var game = in_year_54()
  fill(edit game, "Echo Spring")
  run_to(edit game, 55)
  game.try_again()
  expect not can_undo(game)
}

test "going back leaves an earlier tap that still stands, which can be taken back from that moment" {
  var game = Game(first_seed)
  fill(edit game, "Echo Spring")
  run_to(edit game, 55)
  dig(edit game, "Heron Pool")
  if each(true, false) { game.undo() }
  game.try_again()
  expect not well_named(game.world, "Echo Spring").is_open
  earlier = copy game.tries.earlier
  game.undo()
  expect well_named(game.world, "Echo Spring") == well_named(in_year_54().world, "Echo Spring")
  expect game.tries.earlier == earlier and not can_undo(game)
}

fn run_into_54(edit game: Game) {
  run_to(edit game, 54)
  for _ in 0..100 { game.step() }
}

test "a spring that was filled as the land opened and taken back in year 54 is open in every try" {
  var game = Game(first_seed)
  fill(edit game, "Honey Spring")
  run_into_54(edit game)
  game.undo()
  run_to(edit game, 60)
  for _ in 0..2 {
    game.try_again()
    spring = well_named(game.world, "Honey Spring")
    expect spring.is_open and spring.water == 5000 and not can_undo(game)
    run_to(edit game, 60)
    expect figures(latest(game)) == (40, 0, 2, 1, 37)
  }
}

test "an early fill that's taken back after going back stays so, and the first try keeps its dead" {
  var game = Game(first_seed)
  fill(edit game, "Honey Spring")
  run_to(edit game, 60)
  expect figures(latest(game)).2 == 14
  game.try_again()
  expect not well_named(game.world, "Honey Spring").is_open and can_undo(game)

  game.undo()
  run_to(edit game, 60)
  game.try_again()
  expect well_named(game.world, "Honey Spring").is_open and not can_undo(game)
  expect game.tries.earlier.map(one => figures(one.reckoning).2) == [14, 2]
}

test "an early dig stays taken back, though another tap has come since" {
  var game = Game(first_seed)
  dig(edit game, "Heron Pool")
  run_into_54(edit game)
  game.undo()
  fill(edit game, "Moon Spring")
  run_to(edit game, 60)
  game.try_again()
  expect well_named(game.world, "Heron Pool").water == 3528
  expect well_named(game.world, "Moon Spring").is_open and not can_undo(game)
}

test "going back shows no trace of a tap that was taken back, even for a moment" {
  var game = Game(first_seed), left_alone = Game(first_seed)
  if each(true, false) {
    fill(edit game, "Honey Spring")
  } else {
    game.apply(Tap(:dig, game.world.savanna.country.land.nearest_place(vec2(-450, 350))))
  }

  game.world.settle(1)
  left_alone.world.settle(1)
  run_to(edit game, 55)
  game.undo()
  game.try_again()
  run_to(edit left_alone, 54)
  expect_same_history(game.world.savanna, left_alone.world.savanna)
  expect game.world.ponds == left_alone.world.ponds
}

// The viewer may do each of these things, in this order.
data Round { tap: (Act, u8)?, sends_drought: Bool, ticks: u16, undoes: Bool, goes_back: Bool }

fn kinds_of(savanna: Savanna) -> List<(Size, Kind, Bool)> {
  savanna.country.wells.map(well => (well.place, well.kind, well.is_open))
}

test "the land shows just the taps that still stand, however often the viewer goes back" (
  rounds: [Round; 8],
) {
  set_time_limit(8m)
  var game = Game(first_seed)
  opening = copy game.world.savanna

  // Each has the tick when it was made.
  var standing = List<(Int, Tap)>()
  for round in rounds {
    if round.tap is some((act, site)) {
      tool: Tool = if act == :dig { :dig } else { :fill }
      places = tool.sites(game.world.savanna.country)
      tap = Tap(act, places[Int(site) % places.size])
      game.apply(tap)
      standing.push((game.world.savanna.tick, tap))
    }

    if round.sends_drought {
      game.world.savanna.plan_drought(game.world.savanna.today().year + 1)
    }

    for _ in 0..ticks_per_year / 2 + Int(round.ticks) % (2 * ticks_per_year) { game.step() }
    if round.undoes and can_undo(game) {
      game.undo()
      _ = standing.pop()
    }

    if round.goes_back and game.year_to_try_from() is not none {
      game.try_again()
      standing.retain(((tick, _)) => tick < game.world.savanna.tick)
    }

    var expected = copy opening
    for (_, tap) in standing { expected.apply(tap) }
    expect kinds_of(game.world.savanna) == kinds_of(expected)
  }
}
