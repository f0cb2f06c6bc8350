import ../game { Game }
import ../rules/family { Family }
import ../rules/helpers { elephant_with }
import ../rules/tap { Tap }
import ../rules/well { Well }
import ../state { first_seed }

test "the card says which well was found dry, which is too far, and which the family is going to" {
  var country = Country(1)
  distances = copy country.land.distances[0]
  places = [(150, 250), (300, 400), (1200, 9999)].map(
    ((least, most)) => distances.find_where(distance => least <= distance <= most)
      else panic("none")
  )

  country.wells = [
    Well(0, :pan),
    Well(places[0], :pool),
    Well(places[1], :pan),
    Well(places[2], :spring),
  ]
  country.wells[0].fill_in()
  country.climate.set_year(1, 90)
  country.climate.turn_year()
  elder = elephant_with(1, -60, [(0, 90), (places[0], 70), (places[1], 20), (places[2], 88)])
  var herd = Herd(0, Family([elder]), 0, 0)
  while herd.leg is none { herd.step(edit country) }

  shown = portray(herd, elder, country)
  expect shown.name == "Zuri, 61" and shown.doing == "Following Zuri to Leopard Pool"
  expect shown.memories.map(row => "{row.well}: {row.note}")
    == ["Moon Pan: found dry", "Leopard Pool: best match", "Honey Pan: ", "Echo Spring: too far"]
}

test "a family whose well is filled as it gathers isn't said to be drinking" {
  var country = Country(1)
  country.wells = [Well(0, :spring)]
  var herd = Herd(0, Family([elephant_with(1, -60, [(0, 90)])]), 0, 0)
  herd.family.pass_month()
  while herd.activity != :gathering { herd.step(edit country) }
  country.wells[0].fill_in()
  expect doing(herd, country) == "Gathering at Moon Spring"

  while herd.activity == :gathering { herd.step(edit country) }
  expect doing(herd, country) == "Finding Moon Spring dry"
  expect country.events.any(event => event.what is :found_dry(0))
}

test "a family whose new well is taken back as it gathers finds only bare ground" {
  var game = Game(first_seed)
  k = game.world.savanna.herds().find_where(
    herd => herd.leg is not none and game.world.savanna.country.well_at(herd.place) is none
  ) else panic("some family is walking to bare ground")
  game.apply(Tap(:dig, game.world.savanna.herds()[k].place))
  while game.world.savanna.herds()[k].activity != :gathering { game.step() }
  expect doing(game.world.savanna.herds()[k], game.world.savanna.country)
    == "Gathering at Weaver Well"

  game.undo()
  expect doing(game.world.savanna.herds()[k], game.world.savanna.country)
    == "Gathering on bare ground"
  while game.world.savanna.herds()[k].activity == :gathering { game.step() }
  expect doing(game.world.savanna.herds()[k], game.world.savanna.country)
    == "Finding only bare ground"
}
