// Each visit is a place and a dryness, and comes a year after the last.
fn string_after(visits: [(Size, Dryness)]) -> List<Memory> {
  var beads = List<Memory>()
  for year, (place, dryness) in visits { remember(edit beads, Memory { place, year, dryness }) }
  beads
}

test "a like year at the same well replaces the bead, and any other visit adds one" {
  beads = string_after([(1, 20), (2, 20), (1, 40), (1, 25)])
  expect beads.map(bead => (bead.place, bead.dryness)) == [(2, 20), (1, 40), (1, 25)]
}

test "a full string loses the older of its two most alike memories" {
  beads = string_after([(1, 90), (2, 10), (3, 30), (4, 50), (5, 33), (6, 70), (7, 0)])
  expect beads.map(bead => bead.place) == [1, 2, 4, 5, 6, 7]
}

type GoodYear = Int where 0 <= it <= 54

test "no run of good years pushes out the memory of a drought" (years: List<(u8, GoodYear)>) {
  var visits: List<(Size, Dryness)> = [(999, 80)]
  for _ in 0..5 {
    for (place, dryness) in years { visits.push((place, dryness)) }
  }

  expect string_after(visits)[0] == Memory { place: 999, year: 0, dryness: 80 }
}

test "a good year doesn't push out her only drought, however like it a later dry year was" {
  beads = string_after([(1, 76), (2, 73), (3, 50), (4, 38), (5, 27), (6, 14), (7, 0)])
  expect beads.map(bead => bead.place) == [1, 2, 3, 5, 6, 7]
}

test "a dry year at the same well doesn't blur her only drought away" {
  beads = string_after([(1, 78), (1, 73), (2, 70), (3, 50), (4, 38), (5, 27), (6, 14), (7, 0)])
  expect beads[0] == Memory { place: 1, year: 0, dryness: 78 }
}

test "one memory of a drought can give way to another" {
  beads = string_after([(1, 76), (2, 79), (3, 50), (4, 38), (5, 27), (6, 14), (7, 0)])
  expect beads.map(bead => bead.place) == [2, 3, 4, 5, 6, 7]
}

test "years at one well blur together if they're five apart in dryness, but not six" {
  expect string_after([(1, 20), (1, 25)]).size == 1 and string_after([(1, 20), (1, 26)]).size == 2
}
