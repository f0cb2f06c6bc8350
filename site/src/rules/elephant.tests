fn thirsty_for(months: Int) -> Elephant {
  var elephant = Elephant(0, 0)
  for _ in 0..months { elephant.pass_month() }
  elephant
}

test "a drink comes out of the well, and leaves a bead of where and how dry" {
  var elephant = thirsty_for(7), well = Well(3, :pan)
  elephant.drink(edit well, Today { year: 12, dryness: 41 })
  expect elephant.thirst == 0 and well.water == 830
  expect elephant.beads == [Memory { place: 3, year: 12, dryness: 41 }]
}

test "a dry well leaves no bead" {
  var elephant = thirsty_for(7), well = Well(3, :pan)
  well.fill_in()
  elephant.drink(edit well, Today { year: 12, dryness: 41 })
  expect elephant.thirst == 70 and elephant.beads.is_empty()
}

test "a calf gives out before the old, and the old before the grown" {
  expect Elephant(0, 0).endurance(2) < Elephant(0, 0).endurance(60) < Elephant(0, 0).endurance(30)
}

test "the hardiest calf gives out before the frailest of her elders" {
  (calf, other) = (Elephant(each(0..7), 0), Elephant(each(0..7), 0))
  expect calf.endurance(3) < other.endurance(each(4, 12, 50))
}
