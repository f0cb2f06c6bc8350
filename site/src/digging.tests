// Digging and filling, on a whole land.
import ./rules/savanna { Savanna, ticks_per_year }
import ./rules/tap { Tap }
import ./state { first_seed }
import ./world { World }

test "on the opening land, digging saves each family that finds a pan or a pool dry in the drought" {
  var savanna = World(first_seed).savanna, rescues = 0
  for _ in 0..8 * ticks_per_year {
    savanna.step()
    for event in savanna.take_events() {
      :found_dry(place) = event.what else continue
      well = savanna.country.well_at(place) else panic("only a well is found dry")
      if well.kind == :spring { continue }
      var rescued = copy savanna
      rescued.apply(Tap(:dig, place))
      expect next_drink(edit rescued, event.herd) == place
      rescues += 1
    }
  }

  expect rescues > 0
}

// Where a family drinks next, if it does so within a year.
fn next_drink(edit savanna: Savanna, herd: Int) -> Size? {
  for _ in 0..ticks_per_year {
    savanna.step()
    for event in savanna.take_events() {
      if event.herd == herd and event.what is :drank(place, _) { return place }
    }
  }

  none
}
