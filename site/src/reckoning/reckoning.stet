// What one drought did to the families. It only watches the savanna, and can't change it.
import ../rules/climate { Dryness, Weather, weather }
import ../rules/event { Event }
import ../rules/herd { Herd }
import ../rules/recall { Recall }
import ../rules/savanna { Savanna }
import ../rules/tap { Tap }
import ../story/names
import ./roll { Death, Roll }

// The weak go on dying in the year when the rains return, so that year counts too.
pub type Stage = waiting_for_rain | rains_returned | closed

table stage_in_new_year(stage: Stage, weather: Weather) -> Stage {
  :closed           | _        => :closed
  _                 | :drought => :waiting_for_rain
  :rains_returned   | _        => :closed
  :waiting_for_rain | :dry     => :waiting_for_rain
  :waiting_for_rain | _        => :rains_returned
}

// A well's name is kept, since digging changes it. `led_by` is none if they came by chance.
pub data Drink { place: Size, well: Text, led_by: Recall? }

// Where a family drank in the drought, and the herd that it joined. `came_by` is the bead that it
// followed until it stopped to gather, so that a leader who dies at the water's edge has the
// credit.
pub type Journey {
  pub readonly drinks: List<Drink> = [],
  pub readonly joined: Int? = none,
  came_by: Recall?,
}

// A tap, and the name that it left its well with.
pub data NamedTap { tap: Tap, well: Text }

// `journeys` has the families that were there at the beginning, by their herds' ids.
pub type Reckoning {
  pub readonly first_year: Size,
  pub readonly last_year: Size,
  pub readonly stage: Stage = :waiting_for_rain,
  pub readonly roll: Roll,
  pub readonly journeys: Map<Int, Journey>,
  pub readonly taps: List<NamedTap>,
}
  claim every method { @roll.carries_on(old @roll) }
  // On closing it stops changing.
  claim every method { old @stage != :closed or identical(self, old self) }

// `herds` are as they were just before the year began, since its first moment belongs to it.
pub fn Reckoning.new(year: Size, herds: [Herd], take taps: List<NamedTap>) -> Reckoning {
  journeys = Map.of(herds, herd => (herd.id, Journey { came_by: herd.family.following }))
  Reckoning { first_year: year, last_year: year, roll: Roll(herds), journeys, taps }
}

pub fn Reckoning.is_open(self) -> Bool { @stage != :closed }

// Call this just before a year of this dryness begins.
pub fn Reckoning.turn_year(edit self, dryness: Dryness) {
  spec is_waiting = old @stage == :waiting_for_rain

  // It closes a year after the rains return, unless that year is a drought. A dry year isn't rain.
  claim @is_open() == (is_waiting or (old @stage == :rains_returned and dryness >= 75))
  claim (@stage == :rains_returned) == (is_waiting and dryness < 55)
  claim @first_year == old @first_year and identical(@roll, old @roll)
  claim @last_year == old @last_year + if @is_open() { 1 } else { 0 }

  @stage = stage_in_new_year(@stage, weather(dryness))
  if @is_open() { @last_year += 1 }
}

pub fn Reckoning.note_tap(edit self, tap: NamedTap) {
  if @is_open() { @taps.push(tap) }
}

// A closed reckoning goes on listing the taps that its try was played with.
pub fn Reckoning.forget_latest_tap(edit self) {
  if @is_open() { _ = @taps.pop() }
}

// Call this after each tick, with what happened in it.
pub fn Reckoning.watch(edit self, events: [Event], savanna: Savanna) {
  if not @is_open() { return }
  for event in events { @note(event, savanna) }
  for herd in savanna.herds() {
    if herd.activity != :gathering and edit @journeys.get(herd.id) is some(journey) {
      journey.came_by = herd.family.following
    }
  }
}

fn Reckoning.note(edit self, event: Event, savanna: Savanna) {
  proved require @is_open()

  match event.what {
    :born(_) | :wandered_in => @roll.add_newcomers(savanna.elephants())
    :died(elephant, cause, _) => {
      death = Death { cause, age: elephant.age(event.year), tick: savanna.tick }
      @roll.note_death(elephant.id, death)
    }
    :drank(place, followed) => if edit @journeys.get(event.herd) is some(journey) {
      journey.note_drink(place, followed, savanna)
    }
    :joined(host) => if edit @journeys.get(event.herd) is some(journey) { journey.joined = host }
    :recalled(_)
      | :found_dry(_)
      | :began_exploring
      | :discovered(_)
      | :died_out
      | :split_from(_) => {}
  }
}

// A family also drinks at any water on its way, so the bead that it follows may be of another well.
fn Journey.note_drink(edit self, place: Size, followed: Recall?, savanna: Savanna) {
  if weather(savanna.today().dryness) != :drought { return }
  if @drinks.any(drink => drink.place == place) { return }
  bead = if followed is none { @came_by } else { followed }
  led_by = if bead?.memory.place == place { bead } else { none }
  @drinks.push(Drink { place, well: names.of_well(savanna.country, place), led_by })
}
