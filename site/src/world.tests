import ./scene/ink { Ink }

test "any land opens with families on it, and runs through its first drought" {
  set_time_limit(2m)
  for seed in 0..40 {
    var world = World(seed * 24_989)
    expect world.savanna.herds().size >= 4
    for _ in 0..8 * ticks_per_year { world.step() }
    expect world.cast.walkers.size == world.savanna.elephants().size
  }
}

test "an elephant's beads leave the picture soon after she dies, and her bones after thirty years" {
  var world = World(1)
  while world.remains.is_empty() { world.step() }
  id = world.remains[0].body.id
  expect world.savanna.find(id) is none and not world.cast.walkers.has(id)

  var inks = List<Ink>()
  world.animate(5)
  world.remains[0].add_beads(edit inks)
  expect inks.is_empty()

  for _ in 0..31 * ticks_per_year { world.step() }
  expect world.remains.all(remains => remains.body.id != id)
}
