import ../game { Game }
import ../rules/helpers { elephant_with }
import ../rules/savanna { ticks_per_year }
import ../state { first_seed }
import ../world_helpers { fill, in_year_54, run_to }

// Every line that's written in a world's first years.
fn story_of(seed: Int, years: Int) -> List<Text> {
  var savanna = Savanna.with_history(seed), journal = Journal(), story = List<Text>()
  for _ in 0..years * ticks_per_year {
    savanna.step()
    for event in savanna.take_events() {
      journal.note(event, savanna)
      for line in replace(edit journal.lines, []) { story.push(line.text) }
    }
  }

  story
}

test "a drought is told as elders turning for springs, and then their families arriving" {
  story = story_of(each(2..=5), 6)
  turns = story.find_where(line => line.contains(" turns for "))
  arrives = story.find_where(line => line.contains("knows the way too"))
  expect (turns else 999) < (arrives else -1)
  expect story.any(line => line.contains(" turns for ") and line.contains(" Spring."))
}

test "on a land where no survivor of the last drought is left, it's told as a search" {
  beads = Savanna.with_history(1).elephants().flat_map(elephant => elephant.beads)
  expect beads.all(bead => weather(bead.dryness) != :drought)

  story = story_of(1, 6)
  expect story.any(line => line.contains("begins to search"))
  expect not story.any(line => line.contains(" turns for ") and line.contains(" Spring."))
}

test "two centuries can be told without a well or an elephant that has no name" {
  expect story_of(each(1..=4), 200).size > 200
}

test "an obituary names a well only if a memory of drought is lost with her" {
  savanna = Savanna(1)
  (spring, pool) = (savanna.country.wells[0].place, savanna.country.wells[4].place)
  elder = elephant_with(1, -64, [(pool, 20), (spring, 90)])
  expect obituary(elder, :thirst, [pool], savanna) == "Zuri dies of thirst at 64."
  expect obituary(elder, :old_age, [pool, spring], savanna)
    == "Zuri dies at 64. No one left in her family remembers Moon Spring."
}

// What's said of the weather as these years come in turn, after a good one.
fn weather_told(years: [Dryness]) -> List<Text> {
  var journal = Journal(), record: List<Dryness> = [20], told = List<Text>()
  for dryness in years {
    record.push(dryness)
    journal.note_weather(record)
    for line in replace(edit journal.lines, []) { told.push(line.text) }
  }

  told
}

test "the rains return though a drought ends in a lean year, or eases through a dry one" {
  expect weather_told([90, each(45, 60), 20]) == ["The rains fail.", "The rains return."]
}

test "whatever rain is painted, it fails and returns by turns, and the last word on it is true" (
  years: List<Dryness>,
) {
  told = weather_told(years)
  for k, text in told {
    expect text == if k % 2 == 0 { "The rains fail." } else { "The rains return." }
  }

  now = weather(years.last() else return)
  if now != :dry {
    expect (told.last() == "The rains fail.") == (now == :drought)
  }
}

test "only the latest three lines show, each for twelve seconds" {
  var journal = Journal()
  for record in [[20, 90], [90, 80], [80, 30], [30, 60], [60, 99]] {
    journal.note_weather(record.map(n => Dryness(n)))
  }

  journal.age(7)
  journal.note_weather([99, 5])
  expect journal.lines.map(line => line.text)
    == ["The rains return.", "The rains fail.", "The rains return."]

  journal.age(7)
  expect journal.lines.size == 1
}

test "the story gives a reckoning's totals once, as it closes, after all else of that new year" {
  var game = Game(first_seed)
  run_to(edit game, 60)
  expect game.world.journal.lines.map(line => (line.text, line.opens_reckoning))[1..] == [
    ("Chiku dies at 61.", false),
    (
      "The reckoning of years 55 to 59: 40 began, no newcomers, 2 died of thirst, 1 of age, 37 living.",
      true,
    ),
  ]

  game.world.animate(13)
  while game.world.savanna.today().year < 63 {
    game.step()
    expect not game.world.journal.lines.any(line => line.opens_reckoning)
  }
}

// Runs to this year, and returns each line that's written on the way, with its year.
fn lines_until(edit game: Game, year: Int) -> List<(Int, Text)> {
  var written = List<(Int, Text)>()
  while game.world.savanna.today().year < year {
    last = game.world.journal.lines_written
    game.step()
    for line in game.world.journal.lines {
      if line.number > last { written.push((game.world.savanna.today().year, line.text)) }
    }
  }

  written
}

test "the story tells of a buried spring, a lucky find, a family's end and a parting" {
  var game = in_year_54()
  fill(edit game, "Honey Spring")
  story = lines_until(edit game, 59)
  expect story.has((55, "The Tamarind family finds Honey Spring buried in sand."))
  expect story.has((57, "The Baobab family stumbles on Leopard Spring."))
  end = story.find((58, "That was the last of the Mopane family.")) else panic("it isn't told")
  expect story[end + 1] == (58, "The Aloe family parts from the Fig family.")
}
