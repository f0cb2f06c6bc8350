test "a planned year comes to pass, and a year that has begun can't be changed" {
  var climate = Climate(1)
  climate.set_year(2, 97)
  climate.turn_year()
  climate.turn_year()
  climate.set_year(2, 5)
  expect climate.today() == Today { year: 2, dryness: 97 }
}

test "a year beyond the plan is left alone" {
  var climate = Climate(1)
  climate.set_year(years_planned + 1, 97)
  expect climate.plan == Climate(1).plan
}

test "good years wipe out a planned drought" {
  var climate = Climate(1)
  climate.plan_drought(1)
  expect climate.plan[..5] == [62, 84, 92, 88, 80]
  climate.plan_good_years()
  expect climate.plan.all(dryness => dryness <= 50)
}

test "left alone, a drought comes every 48 years" (seed: u8) {
  var climate = Climate(seed)
  for _ in 0..120 { climate.turn_year() }
  worst_years = List.filled_by(121, year => year).filter(year => climate.record[year] == 92)
  expect worst_years == [46, 94]
}

test "a replay brings the same rain, however long ago it began and whatever was painted" (
  seed: u8,
  painted: List<Dryness>,
  years_after: u8,
) {
  var replayed = Climate(seed), first = Climate(seed)
  for dryness in painted {
    first.set_year(first.next_year().year, dryness)
    first.turn_year()
  }

  for _ in 0..years_after { first.turn_year() }
  replayed.replay(first)
  while replayed.record.size < first.record.size { replayed.turn_year() }
  for _ in 0..100 {
    expect replayed.record == first.record and replayed.plan == first.plan
    replayed.turn_year()
    first.turn_year()
  }
}
