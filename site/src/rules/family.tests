import ./helpers { elephant_with }

const drought = Outlook { dryness: 90, distances: [0, 100, 200], found_dry: [] }

fn three_generations() -> Family {
  Family([elephant_with(2, 30, [(1, 20)]), elephant_with(1, 0, [(2, 85)]), Elephant(3, 58)])
}

test "when the water runs short, the calf drinks and remembers, and the eldest does neither" {
  var family = three_generations(), well = Well(0, :pan)
  for _ in 0..50 { family.pass_month() }
  family.drink(edit well, Today { year: 60, dryness: 45 })
  expect family.members.map(member => member.thirst) == [500, 100, 0]
  expect family.members.map(member => member.beads.any(bead => bead.place == 0))
    == [false, true, true]
  expect well.water == 0
}

test "the way to the spring dies with the only one who knew it" {
  var family = three_generations()
  family.choose(drought)
  expect family.following?.memory.place == 2

  _ = family.remove(0)
  expect family.following is none
  family.choose(drought)
  expect family.following?.memory.place == 1
}

test "the way to the spring outlives her if she has taken the others there" {
  var family = three_generations(), spring = Well(2, :spring)
  family.pass_month()
  family.drink(edit spring, Today { year: 60, dryness: 85 })
  _ = family.remove(0)
  _ = family.remove(0)
  family.choose(drought)
  expect family.following?.leader == 3 and family.following?.memory.place == 2
}

test "a newcomer takes her place by age" {
  var family = three_generations()
  family.add(Elephant(4, 10))
  expect family.members.map(member => member.id) == [1, 4, 2, 3]
}
