import random

fn wear_after(walks: Int, years: Int, dryness: Dryness) -> List<Wear> {
  var rng = random.new(1)
  land = Land(edit rng)
  leg = land.legs_from(0)[0]
  var trails = Trails(land)
  for _ in 0..walks {
    for step in 0..leg.length * 5 / 4 { trails.tread(land, leg, F32(step) * 0.8) }
  }

  for _ in 0..years { trails.pass_year(dryness) }
  expect trails.wear.count(wear => wear > 0) == stretches_per_road
  trails.wear.filter(wear => wear > 0)
}

test "a road deepens with each walk" {
  expect wear_after(1, 0, 0).all(wear => 1500 < wear < 3000)
  expect wear_after(12, 0, 0).all(wear => wear > 9000)
}

test "forty good years leave only a trace of a road, and a drought leaves all of it" {
  expect wear_after(12, 40, 25).all(wear => 400 < wear < 1200)
  expect wear_after(12, 40, 90) == wear_after(12, 0, 90)
}
