import ../game { Game }
import ../rules/tap { Tap }
import ../state { first_seed }
import ../world_helpers { dig, fill, in_year_54, latest, place_of, run_to }

// The count, and then each sentence.
fn told(game: Game, title: Str) -> List<Text> {
  account = accounts(latest(game)).first_where(found => found.title == title) else return []
  [account.count] + account.sentences.map(pieces => pieces.map(piece => piece.text()).join(""))
}

test "left alone, each family's drought is told" {
  var game = Game(first_seed)
  run_to(edit game, 61)
  expect years(latest(game)) == "years 55 to 59"
  expect told(game, "Mopane family") == [
    "6 of 7",
    "Bahati and Chiku held drought beads.",
    "Bahati led them to Honey Spring by a bead of year 10.",
    "Bahati died of age at 67.",
  ]
  expect told(game, "Baobab family") == [
    "5 of 6",
    "Nobody held a drought bead.",
    "They drank at Moon Spring by chance.",
    "Kaya died of thirst at 8.",
  ]
  expect told(game, "Palm family") == [
    "6 of 7",
    "Kesi held a drought bead.",
    "Kesi led them to Leopard Spring by a bead of year 10.",
    "Hawa died of thirst at 8.",
  ]
  expect told(game, "Newcomers") == []
}

test "with the pools dug, one family is led to Oryx and another chances on Jackal" {
  var game = in_year_54()
  for name in ["Heron", "Jackal", "Oryx"] { dig(edit game, "{name} Pool") }
  run_to(edit game, 60)
  expect told(game, "Baobab family") == [
    "6 of 6",
    "Nobody held a drought bead.",
    "Chipo led them to Oryx Well by a bead of year 54.",
  ]
  expect told(game, "Tamarind family")
    == ["6 of 6", "Ayo held a drought bead.", "They drank at Jackal Well by chance."]
}

test "with the springs filled, the strangers and calves are told of apart from the families" {
  var game = in_year_54()
  for name in ["Moon", "Leopard", "Honey", "Echo"] { fill(edit game, "{name} Spring") }

  run_to(edit game, 60)
  expect told(game, "Newcomers") == ["7 of 7"]
  expect told(game, "Aloe family") == []
  expect told(game, "Ebony family") == [
    "2 of 7",
    "Nuru held a drought bead.",
    "Lindiwe died of thirst at 7.",
    "Nuru died of thirst at 68.",
    "Vuyo died of thirst at 30.",
    "Ife died of thirst at 42.",
    "Fahari died of thirst at 14.",
  ]
}

test "a family that joins another says whom" {
  var game = Game(6)
  run_to(edit game, 60)
  expect told(game, "Marula family")[..3]
    == ["2 of 7", "Nobody held a drought bead.", "They joined the Tamarind family."]
  expect told(game, "Tamarind family")[0] == "6 of 7"
  expect told(game, "Ebony family")[1] == "Nuru, Penda and Zahra held drought beads."
}

test "a well that's dug and filled over and over is named once for each" {
  var game = Game(first_seed)
  run_to(edit game, 55)
  expect taps(latest(game)) == "You dug and filled nothing."

  (heron, moon) = (place_of(game.world, "Heron Pool"), place_of(game.world, "Moon Spring"))
  game.apply(Tap(:fill, moon))
  expect taps(latest(game)) == "You filled Moon Spring."
  for _ in 0..2 {
    game.apply(Tap(:fill, heron))
    game.apply(Tap(:dig, heron))
  }

  expect taps(latest(game)) == "You dug Heron Well. You filled Moon Spring, Heron Pool."
}
