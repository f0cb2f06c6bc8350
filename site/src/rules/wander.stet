// Where a family goes when no memory leads it: to graze, or in search of water.
import ./climate { weather }
import ./country { Country }
import ./family { Family }
import ./land { Leg, fertility }
import ./recall { Outlook, remembers_nothing_usable }

// Picks good grass within a short walk, which is shorter still in a drought. The grass at a well
// is trampled, so it's never there.
pub fn pasture(edit country: Country, from: Size) -> Size {
  reach = if weather(country.climate.today().dryness) == :drought { 190 } else { 400 }
  var best = from, best_appeal: F32 = 0
  for place, distance in country.land.distances[from] {
    if distance > reach or country.find_well(place) is not none { continue }
    appeal = min(fertility(country.land.places[place]), 0.7) + F32(country.rng.float()) * 0.6
    if appeal > best_appeal { (best, best_appeal) = (place, appeal) }
  }

  best
}

// An explorer can smell water one road away. Otherwise it takes the road to wherever it was least
// recently. `searched` has the places that it has passed on this search, with the latest last.
pub fn explore(
  edit country: Country,
  family: Family,
  outlook: Outlook,
  from: Size,
  searched: [Size],
) -> Leg {
  // A family explores only when no remembered well remains.
  proved require remembers_nothing_usable(family.members, outlook)

  var legs = country.land.legs_from(from)
  country.rng.shuffle(edit legs)
  legs.min_by(
    leg => (
      not country.has_water(leg.to),
      searched.find_last_where(place => place == leg.to) else -1,
    )
  ) else panic("every place has a road")
}
