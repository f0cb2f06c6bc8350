import ../rules/tap { Tap }
import ../state { first_seed }
import ../world { World }
import ../world_helpers { bare_places }

test "new wells take the names that are left, and then the names come round again" {
  var world = World(first_seed)
  places = bare_places(world).first_items(11)
  for place in places { world.apply(Tap(:dig, place)) }
  dug = places.map(place => of_well(world.savanna.country, place))
  expect (dug[0], dug[9], dug[10]) == ("Weaver Well", "Dove Well", "Little Moon Well")
}
