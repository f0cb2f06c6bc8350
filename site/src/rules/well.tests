fn after_years(kind: Kind, dryness: Dryness, years: Int) -> Well {
  var well = Well(0, kind)
  for month in 0..years * 12 { well.pass_month(dryness, month % 12 < 5) }
  well
}

test "a drink takes what is wanted, and the last drink takes what is left" {
  var well = Well(0, :pan)
  expect well.draw(700) == 700 and well.water == 200
  expect well.draw(700) == 200 and well.water == 0
  expect well.drunk == 900
}

test "every kind of well holds water through a good year" {
  expect after_years(each(Kind.all), 25, 3).water > 1000
}

test "pans fail first, then pools, and springs never do" {
  expect after_years(:pan, 60, 1).water == 0
  expect after_years(:pool, 60, 1).water > 0
  expect after_years(:pool, 85, 1).water == 0
  expect after_years(:spring, 100, 20).water == Kind.spring.capacity
}

test "a filled well stays dry in any rain, until it's dug out" {
  var well = Well(0, :pan)
  well.fill_in()
  well.pass_month(0, true)
  expect well.water == 0 and well.lost == 900

  well.dig()
  well.pass_month(100, false)
  expect well.water == 2000 - 100 + 250
}

fn holding(kind: Kind, water: Size) -> Well {
  var well = after_years(kind, 0, 10)
  _ = well.draw(well.water - water)
  well
}

test "digging brings a well up to half full at once, unless it's an open spring or dug well" {
  (kind, before, after) = each(
    (Kind.pan, 0, 2000),
    (Kind.pan, 300, 2000),
    (Kind.pool, 3100, 3100),
    (Kind.dug, 50, 50),
    (Kind.spring, 0, 0),
  )

  var well = holding(kind, Size(before))
  gathered = well.gathered
  well.dig()
  expect well.water == after and well.gathered == gathered + after - before
}

test "a filled well that's dug out is half full at once" {
  (kind, water) = each((Kind.pan, 2000), (Kind.pool, 2000), (Kind.dug, 2000), (Kind.spring, 2500))
  var well = Well(0, kind)
  well.fill_in()
  well.dig()
  expect well.water == water
}
