import ./helpers { elephant_with }

const distances: [Size; 5] = [0, 300, 900, 901, 200]

// Returns the leader's id and the place that she leads to.
fn choice(members: [Elephant], dryness: Dryness, found_dry: [Size] = []) -> (Int, Size)? {
  recall = try best(members, Outlook { dryness, distances, found_dry })
  (recall.leader, recall.memory.place)
}

fn grandmother_and_calf() -> List<Elephant> {
  [elephant_with(1, 0, [(2, 88), (0, 30)]), elephant_with(2, 55, [(1, 12), (0, 30)])]
}

test "the calf leads in a year like one of hers, and the grandmother in a drought" {
  expect choice(grandmother_and_calf(), 10) == (2, 1)
  expect choice(grandmother_and_calf(), 95) == (1, 2)
}

test "between equal memories the elder leads, in whatever order they stand" {
  expect choice(grandmother_and_calf(), 30) == (1, 0)
  expect choice(grandmother_and_calf().reversed(), 30) == (1, 0)
}

test "between her own equal memories she takes the shorter walk" {
  expect choice([elephant_with(1, 0, [(1, 40), (4, 60)])], 50) == (1, 4)
}

test "a perfect match is no use one step beyond the range" {
  expect choice([elephant_with(1, 0, [(3, 90), (2, 10)])], 90) == (1, 2)
}

test "wells that were found dry are passed over, until none is left" {
  expect choice(grandmother_and_calf(), 95, found_dry: [2]) == (1, 0)
  expect choice(grandmother_and_calf(), 95, found_dry: [2, 0]) == (2, 1)
  expect choice(grandmother_and_calf(), 95, found_dry: [2, 0, 1]) is none
  expect choice([], 95) is none
}
