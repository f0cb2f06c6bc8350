import ../rules/climate { Dryness }
import ../state { first_seed }
import ../world { World }
import ../world_helpers { dig, figures, fill, latest, run_to }

// Each earlier try's number, its first year, and whether it was left unfinished.
fn kept(world: World) -> List<(Int, Size, Bool)> {
  world.tries.earlier.map(one => (one.number, one.reckoning.first_year, one.reckoning.is_open()))
}

// What the try lists as dug and filled.
fn listed(reckoning: Reckoning) -> List<Text> {
  reckoning.taps.map(named => "{named.tap.act.past_tense} {named.well}")
}

test "digging the pools on another try saves everyone from thirst, and the first try is kept" {
  var world = World(first_seed)
  run_to(edit world, 70)
  world.try_again()
  for name in ["Heron", "Jackal", "Oryx"] { dig(edit world, "{name} Pool") }
  run_to(edit world, 60)
  expect figures(latest(world)) == (40, 0, 0, 1, 39)

  world.try_again()
  expect world.tries.earlier.map(one => figures(one.reckoning).4) == [37, 39]
  expect world.tries.earlier.map(one => listed(one.reckoning))
    == [[], ["dug Heron Well", "dug Jackal Well", "dug Oryx Well"]]
}

test "a try lists the taps from the moment that it returns to until it closes, and no other" {
  var world = World(first_seed)
  for (year, well) in [(53, "Kudu"), (54, "Stork"), (55, "Zebra"), (59, "Crane"), (60, "Warthog")] {
    run_to(edit world, year)
    fill(edit world, "{well} Pan")
  }

  expect listed(latest(world)) == ["filled Stork Pan", "filled Zebra Pan", "filled Crane Pan"]

  // This is undone before the rains fail, so it's part of no try.
  world.try_again()
  dig(edit world, "Heron Pool")
  world.try_again()
  run_to(edit world, 55)
  expect listed(latest(world)) == [] and kept(world) == [(1, 55, false)]
}

test "the latest five earlier tries keep their numbers, until another drought comes" {
  var world = World(first_seed)
  for year in [55, 56, 60, 59, 61, 55, 62] {
    run_to(edit world, year)
    world.try_again()
  }

  five: List<(Int, Size, Bool)> = [
    (3, 55, false), (4, 55, true), (5, 55, false), (6, 55, true), (7, 55, false),
  ]
  run_to(edit world, 102)
  expect kept(world) == five and world.tries.number() == 8

  run_to(edit world, 103)
  expect kept(world) == [] and world.tries.number() == 1 and world.year_to_try_from() == 102
}

test "an unfinished try is kept until the rains fail in a different year" {
  var world = World(first_seed)
  run_to(edit world, 80)
  rain: [Dryness; 5] = [90, 30, 90, 30, 30]
  for ahead, dryness in rain { world.savanna.set_year(81 + ahead, dryness) }
  planned = copy world.savanna.country.climate.plan
  run_to(edit world, 83)
  for _ in 0..2 {
    world.try_again()
    expect world.savanna.tick == 80 * 900 and world.savanna.country.climate.plan == planned
    expect kept(world) == [(1, 81, true)] and world.tries.current is none
  }

  world.savanna.set_year(81, 30)
  run_to(edit world, 82)
  expect kept(world) == [(1, 81, true)] and world.year_to_try_from() == 80
  run_to(edit world, 83)
  expect kept(world) == [] and latest(world).first_year == 83 and world.year_to_try_from() == 82
}
