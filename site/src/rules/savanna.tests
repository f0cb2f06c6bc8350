import ./event { Event }
import ./herd { Activity, pace }
import ./land { Land }

fn run_years(edit savanna: Savanna, years: Int) -> ignorable List<Event> {
  for _ in 0..years * ticks_per_year { savanna.step() }
  savanna.take_events()
}

fn drinks_at_springs(savanna: Savanna, events: [Event]) -> Int {
  springs = savanna.country.wells.filter(well => well.kind == :spring).map(well => well.place)
  events.count(event => event.what is :drank(place, _) and springs.has(place))
}

test "in a drought the old lead the way to the springs" {
  var savanna = Savanna.with_history(each(1..=4))
  run_years(edit savanna, 2)
  drought = run_years(edit savanna, 6)
  expect drinks_at_springs(savanna, drought) >= 8
  expect drought.any(event => {
    event.what is :drank(_, some(recall)) and event.year - recall.memory.year > 40
  })
}

// A lean year can fairly send a family to a spring, and on some lands that's more common.
test "the springs are seldom visited in the good years between droughts" {
  var drinks = 0, at_springs = 0
  for seed in 1..=8 {
    var savanna = Savanna.with_history(seed)
    run_years(edit savanna, 10)
    good_years = run_years(edit savanna, 40)
    drinks += good_years.count(event => event.what is :drank(_, _))
    at_springs += drinks_at_springs(savanna, good_years)
  }

  expect at_springs * 10 < drinks
}

fn deaths_in_a_drought_after(seed: Int, good_years: Int) -> Int {
  var savanna = Savanna.with_history(seed)
  run_years(edit savanna, 8)
  for _ in 0..good_years {
    savanna.plan_good_years()
    run_years(edit savanna, 1)
  }

  savanna.plan_drought(savanna.today().year + 1)
  run_years(edit savanna, 7).count(event => event.what is :died(_, :thirst, _))
}

test "a drought kills far more once everyone who saw the last one is gone" {
  seeds = [1, 2, 3, 4, 5]
  remembered = seeds.sum(seed => deaths_in_a_drought_after(seed, 20))
  forgotten = seeds.sum(seed => deaths_in_a_drought_after(seed, 80))
  expect forgotten > 2 * remembered
}

test "with every well filled they all die, and strangers with no memories come when wells are dug" {
  var savanna = Savanna(1)
  places = savanna.country.wells.map(well => well.place)
  for place in places { savanna.apply(Tap(:fill, place)) }
  for year in 1..=10 { savanna.set_year(year, 90) }
  run_years(edit savanna, 10)
  expect savanna.herds().is_empty()

  for place in places { savanna.apply(Tap(:dig, place)) }
  while savanna.herds().is_empty() { savanna.step() }
  expect savanna.elephants().all(elephant => elephant.beads.is_empty())
  run_years(edit savanna, 20)
  expect savanna.herds().size >= 4
}

fn doings(herd: Herd) -> (Size, Activity, List<Size>) {
  (herd.place, herd.activity, herd.found_dry.keys())
}

// The family has just come to the place, or was searching one road away, where it can smell water.
fn could_notice(herd: Herd, place: Size, land: Land) -> Bool {
  leg = herd.leg else return herd.place == place
  herd.is_exploring() and land.legs_from(leg.from).any(road => road.to == place)
}

test "digging or filling a well changes nothing that any family does, until one comes across it" (
  seed: u8,
  months_before: u8,
  site: u8,
) {
  set_time_limit(2m)
  var left_alone = Savanna(seed)
  left_alone.plan_drought(first_drought)
  for _ in 0..Int(months_before) * ticks_per_month { left_alone.step() }

  var changed = copy left_alone
  place = Int(site) % changed.country.land.places.size
  if changed.country.has_water(place) {
    changed.apply(Tap(:fill, place))
  } else {
    changed.apply(Tap(:dig, place))
  }

  for _ in 0..5 * ticks_per_year {
    left_alone.step()
    changed.step()
    if changed.herds().map(doings) == left_alone.herds().map(doings) { continue }
    expect (changed.herds() + left_alone.herds()).any(
      herd => could_notice(herd, place, changed.country.land)
    )
    return
  }
}

test "over four centuries, nobody is copied or lost" {
  var savanna = Savanna(each(1..=5))
  founders = savanna.elephants().size
  events = run_years(edit savanna, 400)
  arrivals = events.count(event => event.what is :born(_))
    + 5 * events.count(event => event.what is :wandered_in)
  deaths = events.count(event => event.what is :died(_, _, _))
  expect Set.of(savanna.elephants().map(elephant => elephant.id)).size
    == founders + arrivals - deaths
}

fn herd_with_id(savanna: Savanna, id: Int) -> Herd {
  savanna.herds().first_where(herd => herd.id == id) else panic("it's alive")
}

// Runs until a family is one tick from a dry pan that another, far off, has crossed off.
fn run_to_a_dry_pan(edit savanna: Savanna) -> (Herd, Herd) {
  for tick in 0..200 * ticks_per_year {
    if tick % (10 * ticks_per_year) == 0 { savanna.plan_drought(savanna.today().year + 2) }
    savanna.step()
    for herd in savanna.herds() {
      leg = herd.leg else continue
      well = savanna.country.well_at(leg.to) else continue
      if herd.walked + pace < F32(leg.length) or well.kind != :pan or well.water > 0 { continue }
      other = savanna.herds().first_where(
        found => found.has_found_dry(leg.to)
          and savanna.country.land.distances[found.place][leg.to] > 500
      ) else continue
      return (herd, other)
    }
  }

  panic("it never happened")
}

test "a family drinks at a pan that's dug just before it comes, and one far off isn't told" {
  var savanna = Savanna.with_history(each(1..=3))
  (coming, far_off) = run_to_a_dry_pan(edit savanna)
  pan = coming.place
  _ = savanna.take_events()
  savanna.apply(Tap(:dig, pan))
  expect savanna.country.wells.any(well => well.place == pan and well.water == 2000)

  savanna.step()
  while herd_with_id(savanna, coming.id).activity == :gathering { savanna.step() }
  expect herd_with_id(savanna, coming.id).place == pan
    and herd_with_id(savanna, coming.id).activity == :drinking
  expect not savanna.take_events().any(event => event.what is :found_dry(place) and place == pan)
  expect herd_with_id(savanna, far_off.id).has_found_dry(pan)
}
