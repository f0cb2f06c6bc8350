import ../rules/savanna { ticks_per_year }
import ../rules/tap { Tap }
import ../world { World }
import ./focus { Focus }
import ./overlay

// The ids of the elephants whose newest bead is drawn somewhere other than on its string.
fn with_rising_beads(world: World) -> List<Int> {
  inks = overlay.in_the_air(world, Focus {}).filter(drawn => drawn.style == :glass)
  world.savanna.elephants().filter_map(elephant => {
    count = elephant.beads.size
    if count == 0 { return none }
    home = place(world.cast.walkers[elephant.id], count - 1, count, world.season.time)
    if inks.any(drawn => (drawn.from - home).length() < 0.01) { none } else { elephant.id }
  })
}

// Its eldest last drank at the well where it's gathering.
fn is_back_again(herd: Herd) -> Bool {
  herd.activity == :gathering and herd.family.members[0].beads.last()?.place == herd.place
}

test "no bead rises out of a well that was filled while the family gathered" {
  var world = World(2)
  while not world.savanna.herds().any(is_back_again) { world.step() }
  herd = copy world.savanna.herds().first_where(is_back_again) else panic("one is")
  world.savanna.apply(Tap(:fill, herd.place))
  for _ in 0..herd.pause + 20 { world.step() }
  expect not with_rising_beads(world).has(herd.family.members[0].id)
}

test "through a drought, a bead rises for each elephant who has just had water, and for no other" {
  set_time_limit(2m)
  var world = World(each(2..=4)), drank_at = Map<Int, Int>()
  for tick in 0..8 * ticks_per_year {
    before = Map.of(world.savanna.elephants(), elephant => (elephant.id, elephant.drunk))
    world.step()
    drinkers = world.savanna.elephants()
      .filter(elephant => elephant.drunk > (before.get(elephant.id) else 0))
      .map(elephant => elephant.id)
    for id in drinkers { drank_at[id] = tick }
    if drinkers.is_empty() and tick % 30 != 0 { continue }

    rising = with_rising_beads(world)
    expect drinkers.all(id => rising.has(id))
    expect rising.all(id => tick - (drank_at.get(id) else 0) < 90)
  }
}
