import ../rules/tap { Tap }
import ../state { first_seed }
import ../world { World }
import ../world_helpers { dig, fill, in_year_54, latest, place_of, run_to }

// The count, and then each sentence.
fn told(world: World, title: Str) -> List<Text> {
  account = accounts(latest(world)).first_where(found => found.title == title) else return []
  [account.count] + account.sentences.map(pieces => pieces.map(piece => piece.text()).join(""))
}

test "left alone, each family's drought is told" {
  var world = World(first_seed)
  run_to(edit world, 61)
  expect years(latest(world)) == "years 55 to 59"
  expect told(world, "Mopane family") == [
    "6 of 7",
    "Bahati and Chiku held drought beads.",
    "Bahati led them to Honey Spring by a bead of year 10.",
    "Bahati died of age at 67.",
  ]
  expect told(world, "Baobab family") == [
    "5 of 6",
    "Nobody held a drought bead.",
    "They drank at Moon Spring by chance.",
    "Kaya died of thirst at 8.",
  ]
  expect told(world, "Palm family") == [
    "6 of 7",
    "Kesi held a drought bead.",
    "Kesi led them to Leopard Spring by a bead of year 10.",
    "Hawa died of thirst at 8.",
  ]
  expect told(world, "Newcomers") == []
}

test "with the pools dug, one family is led to Oryx and another chances on Jackal" {
  var world = in_year_54()
  for name in ["Heron", "Jackal", "Oryx"] { dig(edit world, "{name} Pool") }
  run_to(edit world, 60)
  expect told(world, "Baobab family") == [
    "6 of 6",
    "Nobody held a drought bead.",
    "Chipo led them to Oryx Well by a bead of year 54.",
  ]
  expect told(world, "Tamarind family")
    == ["6 of 6", "Ayo held a drought bead.", "They drank at Jackal Well by chance."]
}

test "with the springs filled, the strangers and calves are told of apart from the families" {
  var world = in_year_54()
  for name in ["Moon", "Leopard", "Honey", "Echo"] { fill(edit world, "{name} Spring") }

  run_to(edit world, 60)
  expect told(world, "Newcomers") == ["7 of 7"]
  expect told(world, "Aloe family") == []
  expect told(world, "Ebony family") == [
    "2 of 7",
    "Nuru held a drought bead.",
    "Lindiwe died of thirst at 7.",
    "Nuru died of thirst at 68.",
    "Vuyo died of thirst at 30.",
    "Ife died of thirst at 42.",
    "Fahari died of thirst at 14.",
  ]
}

test "a family that joins another says whom" {
  var world = World(6)
  run_to(edit world, 60)
  expect told(world, "Marula family")[..3]
    == ["2 of 7", "Nobody held a drought bead.", "They joined the Tamarind family."]
  expect told(world, "Tamarind family")[0] == "6 of 7"
  expect told(world, "Ebony family")[1] == "Nuru, Penda and Zahra held drought beads."
}

test "a well that's dug and filled over and over is named once for each" {
  var world = World(first_seed)
  run_to(edit world, 55)
  expect taps(latest(world)) == "You dug and filled nothing."

  (heron, moon) = (place_of(world, "Heron Pool"), place_of(world, "Moon Spring"))
  world.apply(Tap(:fill, moon))
  expect taps(latest(world)) == "You filled Moon Spring."
  for _ in 0..2 {
    world.apply(Tap(:fill, heron))
    world.apply(Tap(:dig, heron))
  }

  expect taps(latest(world)) == "You dug Heron Well. You filled Moon Spring, Heron Pool."
}
