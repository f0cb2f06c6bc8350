// Turns what happens into a few lines of story, and leaves out the everyday.
import ../reckoning/reckoning { Reckoning }
import ../rules/climate { Dryness, weather }
import ../rules/elephant { Elephant }
import ../rules/event { Cause, Event }
import ../rules/recall { Recall }
import ../rules/savanna { Savanna }
import ./account
import ./names

const most_lines = 3
const seconds_shown: F32 = 12

// `about` is the elephant to look at, and `bead` is the dryness of the memory that the line is
// about.
pub data Line {
  key number: Int,
  text: Text,
  about: Int?,
  bead: Dryness?,
  opens_reckoning: Bool,
  written_at: F32,
}

// `quests` has the well that each family is being led to by an old memory.
pub type Journal {
  pub readonly lines: List<Line> = [],
  quests: Map<Int, Size> = Map(),
  lines_written: Int = 0,
  seconds: F32 = 0,
}

pub fn Journal.new() -> Journal { Journal {} }

pub fn Journal.age(edit self, seconds: F32) {
  @seconds = if @lines.is_empty() { 0 } else { @seconds + seconds }
  now = @seconds
  @lines.retain(line => now - line.written_at < seconds_shown)
}

pub fn Journal.clear(edit self) { @lines.clear() }

fn Journal.write(
  edit self,
  text: Str,
  about: Int? = none,
  bead: Dryness? = none,
  opens_reckoning: Bool = false,
) {
  @lines_written += 1
  @lines.push(Line {
    number: @lines_written,
    text,
    about,
    bead,
    opens_reckoning,
    written_at: @seconds,
  })

  if @lines.size > most_lines { _ = @lines.remove(0) }
}

// Call this as each year begins. A dry year neither begins a drought nor ends one.
pub fn Journal.note_weather(edit self, record: [Dryness]) {
  now = record.last() else return
  if weather(now) == :dry { return }
  before = record[..record.size - 1].last_where(dryness => weather(dryness) != :dry)
  (was_drought, is_drought) = (before.map(weather) == :drought, weather(now) == :drought)
  if is_drought == was_drought { return }
  @write(if is_drought { "The rains fail." } else { "The rains return." }, bead: now)
}

pub fn Journal.note_closing(edit self, reckoning: Reckoning) {
  text = "The reckoning of {account.years(reckoning)}: {account.totals(reckoning)}."
  @write(text, opens_reckoning: true)
}

pub fn Journal.note(edit self, event: Event, savanna: Savanna) {
  (family, country) = (names.of_family(event.herd), savanna.country)
  eldest = members_of(event.herd, savanna).first()?.id
  match event.what {
    :recalled(recall) => @note_recall(event, recall, savanna)
    :drank(place, _) => @note_drink(event.herd, place, savanna)
    :found_dry(place) => if country.is_filled(place) {
      @write("The {family} finds {names.of_well(country, place)} buried in sand.", eldest)
    }
    :began_exploring =>
      @write("The {family} has no memory left to try, and begins to search.", eldest)
    :discovered(place) =>
      @write("The {family} stumbles on {names.of_well(country, place)}.", eldest)
    :born(calf) =>
      @write("{names.of_elephant(calf)} is born into the {family}, remembering nothing.", calf)
    :died(elephant, cause, lost) => @write(obituary(elephant, cause, lost, savanna), eldest)
    :died_out => @write("That was the last of the {family}.")
    :split_from(parent) => @write("The {family} parts from the {names.of_family(parent)}.", eldest)
    :joined(host) => @write("What's left of the {family} joins the {names.of_family(host)}.")
    :wandered_in => @write("The {family} wanders in, knowing nothing of this land.", eldest)
  }
}

fn members_of(herd: Int, savanna: Savanna) -> List<Elephant> {
  savanna.herds().first_where(found => found.id == herd)?.family.members else []
}

// A memory is only news if it's of a hard year, at a well where nobody in the family has been
// since.
fn Journal.note_recall(edit self, event: Event, recall: Recall, savanna: Savanna) {
  memory = recall.memory
  beads = members_of(event.herd, savanna).flat_map(member => member.beads)
  is_forgotten = beads.all(bead => bead.place != memory.place or bead.is_old(event.year))
  is_hard = weather(memory.dryness) is :dry | :drought
  if not is_forgotten or not is_hard or @quests.get(event.herd) == memory.place { return }

  @quests[event.herd] = memory.place
  leader = "{names.of_elephant(recall.leader)}, {event.year - recall.born},"
  well = names.of_well(savanna.country, memory.place)
  ago = event.year - memory.year
  @write(
    "{leader} turns for {well}. She drank there {ago} years ago.",
    recall.leader,
    memory.dryness,
  )
}

fn Journal.note_drink(edit self, herd: Int, place: Size, savanna: Savanna) {
  if @quests.swap_remove(herd) != place { return }
  youngest = members_of(herd, savanna).last() else return
  (family, well) = (names.of_family(herd), names.of_well(savanna.country, place))
  text = "The {family} drinks at {well}. Now {names.of_elephant(youngest.id)} knows the way too."
  @write(text, youngest.id, savanna.today().dryness)
}

// Of the wells that are lost with her, this names one that she knew in a drought.
fn obituary(elephant: Elephant, cause: Cause, lost_places: [Size], savanna: Savanna) -> Text {
  how = match cause {
    :old_age => "dies"
    :thirst => "dies of thirst"
  }

  death = "{names.of_elephant(elephant.id)} {how} at {elephant.age(savanna.today().year)}."
  lost = elephant.beads.first_where(bead => bead.is_of_drought() and lost_places.has(bead.place))
    else return death
  "{death} No one left in her family remembers {names.of_well(savanna.country, lost.place)}."
}
