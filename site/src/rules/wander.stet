// Where a family goes when no memory leads it: to graze, or in search of water.
import random
import ./climate { Dryness, weather }
import ./country { Country }
import ./family { Family }
import ./land { Land, Leg, fertility }
import ./recall { Outlook, remembers_nothing_usable }

// Picks good grass within a walk, and the nearer to home the better. The grass at a well is
// trampled, so a family grazes away from those that it remembers, unless it's coming home from the
// badlands, when it makes for one of them.
pub fn pasture(
  land: Land,
  dryness: Dryness,
  family: Family,
  from: Size,
  home: Size,
  edit rng: random.Rng,
) -> Size {
  is_parched = weather(dryness) is :dry | :drought
  is_coming_home = not is_parched and fertility(land.places[from]) < 0.45
  reach = if is_parched { 200 } else if is_coming_home { 750 } else { 520 }

  var best = from, best_appeal = F32.min_value()
  for place, distance in land.distances[from] {
    if distance > reach { continue }
    is_at_well = family.remembers(place)
    if is_at_well and not is_coming_home { continue }
    grass = min(fertility(land.places[place]), 0.7) + F32(rng.float()) * 0.4
    homesickness = F32(land.distances[home][place]) / 700
    appeal = (if is_at_well { grass * 1.3 } else { grass }) - homesickness
    if appeal > best_appeal { (best, best_appeal) = (place, appeal) }
  }

  best
}

// An explorer can smell water one road away. Otherwise it takes the road to wherever it was least
// recently. `searched` has the places that it has passed on this search, with the latest last.
pub fn explore(
  edit country: Country,
  family: Family,
  outlook: Outlook,
  from: Size,
  searched: [Size],
) -> Leg {
  // A family explores only when no remembered well remains.
  proved require remembers_nothing_usable(family.members, outlook)

  var legs = country.land.legs_from(from)
  country.rng.shuffle(edit legs)
  legs.min_by(
    leg => (
      not country.has_water(leg.to),
      searched.find_last_where(place => place == leg.to) else -1,
    )
  ) else panic("every place has a road")
}
