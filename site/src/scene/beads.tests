import ../world { World }
import ./focus { Focus }
import ./overlay

// The ids of the elephants whose newest bead is drawn somewhere other than on its string.
fn with_rising_beads(world: World) -> List<Int> {
  inks = overlay.in_the_air(world, Focus {}).filter(drawn => drawn.style == :glass)
  world.savanna.elephants().filter_map(elephant => {
    count = elephant.beads.size
    if count == 0 { return none }
    home = place(world.cast.walkers[elephant.id], count - 1, count, world.season.time)
    if inks.any(drawn => (drawn.from - home).length() < 0.01) { none } else { elephant.id }
  })
}

// Its eldest last drank at the well where it's gathering.
fn is_back_again(herd: Herd) -> Bool {
  herd.activity == :gathering and herd.family.members[0].beads.last()?.place == herd.place
}

test "no bead rises out of a well that was filled while the family gathered" {
  var world = World(2)
  while not world.savanna.herds().any(is_back_again) { world.step() }
  herd = copy world.savanna.herds().first_where(is_back_again) else panic("one is")
  world.savanna.fill_in(herd.place)
  for _ in 0..herd.pause + 20 { world.step() }
  expect not with_rising_beads(world).has(herd.family.members[0].id)
}
