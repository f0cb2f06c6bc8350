import shading { vec2 }
import ../rules/savanna { ticks_per_year }
import ../world { World }

test "an elephant's beads leave the picture soon after she dies, and her bones after thirty years" {
  var world = World(1)
  while world.remains.is_empty() { world.step() }
  id = world.remains[0].body.id
  expect world.savanna.find(id) is none and not world.cast.walkers.has(id)

  var inks = List<Ink>()
  world.animate(5)
  world.remains[0].add_beads(edit inks)
  expect inks.is_empty()

  for _ in 0..31 * ticks_per_year { world.step() }
  expect world.remains.all(remains => remains.body.id != id)
}

test "bones don't float on a well" {
  world = World(1)
  spring = world.ponds[0].at
  (wet, dry) =
    (Walker { id: 1, at: spring, age: 60 }, Walker { id: 2, at: spring + vec2(60, 0), age: 60 })
  expect Remains { body: wet, memories: [], seconds: 9 }.bones(world.ponds).alpha == 0
  expect Remains { body: dry, memories: [], seconds: 9 }.bones(world.ponds).alpha == 1
}
