import ./climate { Dryness }
import ./elephant { Elephant }
import ./helpers { elephant_with }
import ./recall
import ./well { Well }

// A country with no wells, in a year of drought.
fn parched_country() -> Country {
  var country = Country(1)
  country.wells.clear()
  country.climate.set_year(1, 90)
  country.climate.turn_year()
  country
}

fn place_at(country: Country, least: Int, most: Int) -> Size {
  country.land.distances[0].find_where(distance => least <= distance <= most) else panic("none")
}

fn well_holding(place: Size, water: Size) -> Well {
  var well = Well(place, :pan)
  _ = well.draw(well.water - water)
  well
}

// A grandmother with these memories, and her calf, who stand thirsty at place 0.
fn pair_with(visits: [(Size, Dryness)]) -> Herd {
  var family = Family([elephant_with(1, -60, visits), Elephant(2, 0)])
  family.pass_month()
  Herd(0, family, 0, 0)
}

// Runs until the family next begins this activity.
fn run_until(edit herd: Herd, edit country: Country, activity: Activity) {
  for _ in 0..30_000 {
    before = herd.activity
    herd.step(edit country)
    if herd.activity == activity and before != activity { return }
  }

  panic("it never got there")
}

test "a grandmother takes her calf to a far spring by the shortest road, and the calf remembers" {
  var country = parched_country()
  (pan, spring) = (place_at(country, 100, 200), place_at(country, 700, 900))
  country.wells.push(Well(spring, :spring))
  var herd = pair_with([(spring, 85), (pan, 20)])
  run_until(edit herd, edit country, :drinking)

  expect herd.position(country.land) == country.land.places[spring]
  expect herd.family.members[1].beads.map(bead => (bead.place, bead.dryness)) == [(spring, 90)]
  expect country.wells[0].water == 2500 - 20
  worn = country.trails.wear.count(wear => wear > 0)
  expect worn == country.land.route(0, spring).size * 10
}

test "a family tries each remembered well from the best match down, and only then explores" {
  var country = parched_country()
  (near, far) = (place_at(country, 100, 200), place_at(country, 400, 500))
  var herd = pair_with([(near, 20), (far, 50)])
  for place in [far, near] {
    run_until(edit herd, edit country, :puzzled)
    expect herd.place == place and not country.events.any(event => event.what is :began_exploring)
  }

  run_until(edit herd, edit country, :seeking)
  expect herd.is_exploring()
}

test "an explorer finds the only water on the plain, given time" {
  var country = parched_country(), herd = pair_with([])
  spring = place_at(country, recall.range, 9999)
  country.wells.push(Well(spring, :spring))
  run_until(edit herd, edit country, :drinking)
  expect country.events.any(event => event.what is :discovered(place) and place == spring)
}

test "a well that's filled while the family gathers gives no water and no memory" {
  var country = parched_country()
  spring = place_at(country, 100, 200)
  country.wells.push(Well(spring, :spring))
  var herd = pair_with([(spring, 85)])
  run_until(edit herd, edit country, :gathering)
  country.wells[0].fill_in()
  run_until(edit herd, edit country, :seeking)
  expect herd.is_exploring() and herd.family.members[1].beads.is_empty()
}

test "a well that was found dry is tried again three years on" {
  var country = parched_country()
  pan = place_at(country, 100, 200)
  var herd = pair_with([(pan, 20)])
  run_until(edit herd, edit country, :puzzled)
  herd.pass_year(3)
  expect herd.has_found_dry(pan)
  herd.pass_year(4)
  expect not herd.has_found_dry(pan)
}

test "a dry well that's passed on the way is crossed off too, and bare ground isn't" {
  var country = parched_country()
  spring = place_at(country, 700, 900)
  route = country.land.route(0, spring)
  country.wells = [Well(spring, :spring), well_holding(route[0].to, 0)]
  var herd = pair_with([(spring, 85)])
  run_until(edit herd, edit country, :drinking)
  expect herd.found_dry.keys() == [route[0].to]
}

// The pair are twenty mouthfuls thirsty.
test "a well is crossed off only if it runs out before everyone has had her fill" {
  (water, is_crossed_off) = each((1, true), (19, true), (20, false), (21, false))
  var country = parched_country()
  pan = place_at(country, 100, 200)
  country.wells.push(well_holding(pan, Size(water)))
  var herd = pair_with([(pan, 20)])
  run_until(edit herd, edit country, :drinking)
  expect herd.has_found_dry(pan) == is_crossed_off
}

test "a family that drinks its fill at a well that it had crossed off restores that one alone" {
  var country = parched_country()
  spring = place_at(country, 700, 900)
  (pan, elsewhere) = (country.land.route(0, spring)[0].to, place_at(country, 1000, 9999))
  country.wells = [Well(spring, :spring), Well(pan, :pan)]
  var herd = pair_with([(spring, 85)])
  herd.found_dry = Map.of([pan, elsewhere], place => (place, 1))
  run_until(edit herd, edit country, :drinking)
  expect herd.place == pan and herd.found_dry.keys() == [elsewhere]
}

test "an explorer takes the road to water that's one road away" {
  var country = parched_country(), herd = pair_with([])
  from = country.land.nearest_place(Vec2.zero())
  water = each(country.land.legs_from(from)).to
  country.wells.push(Well(water, :spring))
  herd.place = from
  run_until(edit herd, edit country, :seeking)
  expect herd.is_exploring() and herd.place == water
}

test "a family that drank its only spring dry drinks again if it has refilled, and doesn't search" {
  var country = parched_country(), herd = pair_with([(0, 85)])
  country.wells.push(Well(0, :spring))
  _ = country.wells[0].draw(country.wells[0].water - 5)
  run_until(edit herd, edit country, :drinking)
  country.wells[0].pass_month(90, false)
  while herd.activity == :drinking { herd.step(edit country) }
  expect herd.activity == :gathering and herd.place == 0
  expect not country.events.any(event => event.what is :began_exploring)
}

// A family that's a few steps along the road to a far spring, behind the eldest of three. Her
// daughter has the next best memory, and the youngest has the worst.
fn on_the_way(edit country: Country) -> Herd {
  wells = [place_at(country, 700, 900), place_at(country, 400, 500), place_at(country, 250, 350)]
  var family = Family([
    elephant_with(1, -60, [(wells[0], 85), (wells[2], 10)]),
    elephant_with(2, -30, [(wells[1], 60)]),
    elephant_with(3, -10, [(wells[2], 20)]),
  ])

  family.pass_month()
  var herd = Herd(0, family, 0, 0)
  while herd.walked < 10 { herd.step(edit country) }
  herd
}

test "when the leader dies between two places, the next best memory takes over at once" {
  var country = parched_country(), herd = on_the_way(edit country)
  for heir in [2, 3] {
    expect herd.family.following?.leader == heir - 1
    herd.lose(edit country, 0, :old_age)
    expect herd.family.following?.leader == heir and not herd.is_exploring()
  }
}

test "the leader goes on when another dies" {
  var country = parched_country(), herd = on_the_way(edit country)
  followed = copy herd.family.following
  herd.lose(edit country, 1, :thirst)
  expect herd.family.following == followed and followed?.leader == 1
}

test "a death is reported with the wells that nobody else in the family remembers" {
  var country = parched_country(), herd = on_the_way(edit country)
  spring = herd.family.members[0].beads[0].place
  herd.lose(edit country, 0, :old_age)
  expect country.events.any(event => event.what is :died(_, :old_age, lost) and lost == [spring])
}

// Where the pair go to graze after a drink in the badlands, when these are the plain's only wells.
fn pasture_after_a_spring(others: [Well]) -> Size {
  var country = Country(1), herd = pair_with([])
  country.wells = [country.wells[0]] + others
  (herd.place, herd.home) = (country.wells[0].place, country.land.nearest_place(Vec2.zero()))
  herd.begin(:gathering)
  while herd.activity is not :roaming(_) { herd.step(edit country) }
  :roaming(pasture) = herd.activity else panic("it has set out")
  pasture
}

test "a family coming home doesn't make for a well that none of them has seen" {
  land = Country(1).land
  pasture = pasture_after_a_spring([])
  unseen = each(land.legs_from(pasture)).to
  expect pasture_after_a_spring([Well(unseen, :dug)]) == pasture
}

// The pair have just found a pan dry, in a lean year. The grandmother also remembers a spring.
fn at_a_dry_pan(edit country: Country) -> Herd {
  country.climate.set_year(2, 45)
  country.climate.turn_year()
  (pan, spring) = (place_at(country, 100, 200), place_at(country, 400, 500))
  country.wells = [well_holding(pan, 0), Well(spring, :spring)]
  var herd = pair_with([(spring, 85), (pan, 40)])
  run_until(edit herd, edit country, :puzzled)
  expect herd.found_dry.keys() == [pan]
  herd
}

test "a family drinks before it leaves a dry pan that's dug, or that rain refills, as it stands there" {
  var country = parched_country(), herd = at_a_dry_pan(edit country)
  pan = herd.place
  is_dug = each(true, false)
  if is_dug { country.wells[0].dig() } else { country.wells[0].pass_month(45, true) }
  water = country.wells[0].water
  country.events.clear()
  run_until(edit herd, edit country, :drinking)

  expect herd.place == pan and not herd.has_found_dry(pan)
  expect country.wells[0].water == water - 20
  for member in herd.family.members {
    expect member.beads.last() == Memory { place: pan, year: 2, dryness: 45 }
  }

  // So the story doesn't say that she turns for the spring.
  expect not country.events.any(event => event.what is :recalled(_))
}

test "a family that's grazing by water drinks there, though it remembers a well elsewhere" {
  var country = parched_country()
  spring = place_at(country, 100, 200)
  country.wells = [Well(0, :dug), Well(spring, :spring)]
  var herd = pair_with([(spring, 90)])
  run_until(edit herd, edit country, :drinking)
  expect herd.place == 0
}

test "a family that has just drunk a spring dry leaves for another well, though more has seeped in" {
  var country = parched_country()
  other = place_at(country, 400, 500)
  country.wells = [Well(0, :spring), Well(other, :spring)]
  _ = country.wells[0].draw(country.wells[0].water - 100)
  var herd = pair_with([(other, 80), (0, 90)])
  for _ in 1..30 { herd.family.pass_month() }
  run_until(edit herd, edit country, :drinking)
  expect herd.place == 0 and herd.family.members.sum(member => member.thirst) == 600 - 100

  country.wells[0].pass_month(90, false)
  while herd.activity == :drinking { herd.step(edit country) }
  expect country.has_water(0) and herd.leg == country.land.first_leg(0, other)
}
