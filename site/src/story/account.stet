// Puts a reckoning into words.
import ../reckoning/reckoning { Drink, NamedTap, Reckoning }
import ../reckoning/roll { Entry, Totals }
import ../rules/tap { Act }
import ./names

// An elephant's name is kept apart from the other words, so that it can be pressed.
pub type Piece = words(Text) | elephant(id: Int)

pub fn Piece.text(self) -> Text {
  match self {
    :words(text) => text
    :elephant(id) => names.of_elephant(id)
  }
}

// What became of one family, or of the newcomers.
pub data Account { title: Text, count: Text, sentences: List<List<Piece>> }

pub fn years(reckoning: Reckoning) -> Text {
  (first, last) = (reckoning.first_year, reckoning.last_year)
  if first == last { "year {first}" } else { "years {first} to {last}" }
}

pub fn totals(reckoning: Reckoning) -> Text {
  Totals { began, newcomers, died_of_thirst, died_of_age, living } = reckoning.roll.totals()
  came = if newcomers == 0 { "no newcomers" } else { newcomers.with_noun("newcomer", "newcomers") }
  "{began} began, {came}, {died_of_thirst} died of thirst, {died_of_age} of age, {living} living"
}

// The newcomers come last, if there are any.
pub fn accounts(reckoning: Reckoning) -> List<Account> {
  var all = List<Account>()
  for family, journey in reckoning.journeys {
    members = reckoning.roll.members(family)
    var sentences = [bead_holders(members)] + journey.drinks.map(way_to_water)
    if journey.joined is some(host) {
      sentences.push([:words("They joined the {names.of_family(host)}.")])
    }

    sentences.append(deaths(members))
    all.push(Account { title: names.of_family(family), count: count(members), sentences })
  }

  newcomers = reckoning.roll.members(none)
  if not newcomers.is_empty() {
    all.push(Account { title: "Newcomers", count: count(newcomers), sentences: deaths(newcomers) })
  }

  all
}

// How many lived in each family.
pub fn survivors(reckoning: Reckoning) -> List<Text> {
  reckoning.journeys.keys()
    .map(family => "{names.of_family_alone(family)} {count(reckoning.roll.members(family))}")
}

// What the viewer did. No well is named twice for the same act.
pub fn taps(reckoning: Reckoning) -> Text {
  if reckoning.taps.is_empty() { return "You dug and filled nothing." }
  Act.all
    .filter_map(act => {
      var wells = Map<Size, Text>()
      for named in reckoning.taps {
        NamedTap { tap, well } = named
        if tap.act == act and not wells.has(tap.place) { wells[tap.place] = well }
      }

      if wells.is_empty() { none } else { "You {act.past_tense} {wells.values().join(", ")}." }
    })
    .join(" ")
}

fn count(members: [Entry]) -> Text {
  "{members.count(entry => entry.death is none)} of {members.size}"
}

fn bead_holders(members: [Entry]) -> List<Piece> {
  holders = members.filter(entry => entry.held_drought_bead)
  if holders.is_empty() { return [:words("Nobody held a drought bead.")] }
  var pieces = List<Piece>()
  for k, holder in holders {
    if k > 0 {
      pieces.push(:words(if k == holders.size - 1 { " and " } else { ", " }))
    }

    pieces.push(:elephant(holder.id))
  }

  pieces.push(
    :words(if holders.size == 1 { " held a drought bead." } else { " held drought beads." })
  )
  pieces
}

fn way_to_water(drink: Drink) -> List<Piece> {
  recall = drink.led_by else return [:words("They drank at {drink.well} by chance.")]
  [
    :elephant(recall.leader),
    :words(" led them to {drink.well} by a bead of year {recall.memory.year}."),
  ]
}

fn deaths(members: [Entry]) -> List<List<Piece>> {
  dead = members.filter_map(entry => entry.death.map(death => (entry.id, death)))
  dead.sorted_by(((_, death)) => death.tick).map(((id, death)) => {
    cause = match death.cause {
      :thirst => "thirst"
      :old_age => "age"
    }

    sentence: List<Piece> = [:elephant(id), :words(" died of {cause} at {death.age}.")]
    sentence
  })
}
