import ../game { Game }
import ../rules/tap { Tap }
import ../state { first_seed }
import ../world_helpers { bare_places }

test "new wells take the names that are left, and then the names come round again" {
  var game = Game(first_seed)
  places = bare_places(game.world).first_items(11)
  for place in places { game.apply(Tap(:dig, place)) }
  dug = places.map(place => of_well(game.world.savanna.country, place))
  expect (dug[0], dug[9], dug[10]) == ("Weaver Well", "Dove Well", "Little Moon Well")
}
