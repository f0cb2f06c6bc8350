import ../game { Game }
import ../rules/climate { Dryness }
import ../state { first_seed }
import ../world_helpers { dig, figures, fill, latest, run_to }

// Each earlier try's number, its first year, and whether it was left unfinished.
fn kept(game: Game) -> List<(Int, Size, Bool)> {
  game.tries.earlier.map(one => (one.number, one.reckoning.first_year, one.reckoning.is_open()))
}

// What the try lists as dug and filled.
fn listed(reckoning: Reckoning) -> List<Text> {
  reckoning.taps.map(named => "{named.tap.act.past_tense} {named.well}")
}

test "digging the pools on another try saves everyone from thirst, and the first try is kept" {
  var game = Game(first_seed)
  run_to(edit game, 70)
  game.try_again()
  for name in ["Heron", "Jackal", "Oryx"] { dig(edit game, "{name} Pool") }
  run_to(edit game, 60)
  expect figures(latest(game)) == (40, 0, 0, 1, 39)

  game.try_again()
  expect game.tries.earlier.map(one => figures(one.reckoning).4) == [37, 39]
  expect game.tries.earlier.map(one => listed(one.reckoning))
    == [[], ["dug Heron Well", "dug Jackal Well", "dug Oryx Well"]]
}

test "a try lists the taps from the moment that it returns to until it closes, and no other" {
  var game = Game(first_seed)
  for (year, well) in [(53, "Kudu"), (54, "Stork"), (55, "Zebra"), (59, "Crane"), (60, "Warthog")] {
    run_to(edit game, year)
    fill(edit game, "{well} Pan")
  }

  expect listed(latest(game)) == ["filled Stork Pan", "filled Zebra Pan", "filled Crane Pan"]

  // This is undone before the rains fail, so it's part of no try.
  game.try_again()
  dig(edit game, "Heron Pool")
  game.try_again()
  run_to(edit game, 55)
  expect listed(latest(game)) == [] and kept(game) == [(1, 55, false)]
}

test "the latest five earlier tries keep their numbers, until another drought comes" {
  var game = Game(first_seed)
  for year in [55, 56, 60, 59, 61, 55, 62] {
    run_to(edit game, year)
    game.try_again()
  }

  five: List<(Int, Size, Bool)> = [
    (3, 55, false), (4, 55, true), (5, 55, false), (6, 55, true), (7, 55, false),
  ]
  run_to(edit game, 102)
  expect kept(game) == five and game.tries.number() == 8

  run_to(edit game, 103)
  expect kept(game) == [] and game.tries.number() == 1 and game.year_to_try_from() == 102
}

test "an unfinished try is kept until the rains fail in a different year" {
  var game = Game(first_seed)
  run_to(edit game, 80)
  rain: [Dryness; 5] = [90, 30, 90, 30, 30]
  for ahead, dryness in rain { game.world.savanna.set_year(81 + ahead, dryness) }
  planned = copy game.world.savanna.country.climate.plan
  run_to(edit game, 83)
  for _ in 0..2 {
    game.try_again()
    expect game.world.savanna.tick == 80 * 900
      and game.world.savanna.country.climate.plan == planned
    expect kept(game) == [(1, 81, true)] and game.tries.current is none
  }

  game.world.savanna.set_year(81, 30)
  run_to(edit game, 82)
  expect kept(game) == [(1, 81, true)] and game.year_to_try_from() == 80
  run_to(edit game, 83)
  expect kept(game) == [] and latest(game).first_year == 83 and game.year_to_try_from() == 82
}
