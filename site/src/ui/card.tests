import ../rules/family { Family }
import ../rules/helpers { elephant_with }
import ../rules/well { Well }

test "the card says which well was found dry, which is too far, and which the family is going to" {
  var country = Country(1)
  distances = copy country.land.distances[0]
  places = [(150, 250), (300, 400), (1200, 9999)].map(
    ((least, most)) => distances.find_where(distance => least <= distance <= most)
      else panic("none")
  )

  country.wells = [
    Well(0, :pan),
    Well(places[0], :pool),
    Well(places[1], :pan),
    Well(places[2], :spring),
  ]
  country.wells[0].fill_in()
  country.climate.set_year(1, 90)
  country.climate.turn_year()
  elder = elephant_with(1, -60, [(0, 90), (places[0], 70), (places[1], 20), (places[2], 88)])
  var herd = Herd(0, Family([elder]), 0, 0)
  while herd.leg is none { herd.step(edit country) }

  shown = portray(herd, elder, country)
  expect shown.name == "Zuri, 61" and shown.doing == "Following Zuri to Leopard Pool"
  expect shown.memories.map(row => "{row.well}: {row.note}")
    == ["Moon Pan: found dry", "Leopard Pool: best match", "Honey Pan: ", "Echo Spring: too far"]
}
