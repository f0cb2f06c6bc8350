// The whole world, and its clock. Nothing here knows how it's drawn.
import ./climate { Dryness, Today }
import ./country { Country }
import ./elephant { Elephant }
import ./event { Event }
import ./herd { Herd }
import ./population { Population }
import ./tap { LatestTap, Tap }
import ./well { Well }

pub const ticks_per_month = 75
pub const ticks_per_year = 12 * ticks_per_month

// The rains fall in the first months of each year.
pub const rainy_months = 5

// `latest` is the viewer's latest tap, until it's taken back or it's too late to.
pub type Savanna {
  pub readonly country: Country,
  population: Population,
  pub readonly tick: Size = 0,
  latest: LatestTap? = none,
}
  // What the wells count as drunk is just what the elephants, living and dead, have drunk.
  claim @country.drunk() == @population.drunk()
  // Every bead is of a well that's there and has been drunk from, and of a year that has come and
  // was just that dry.
  claim @population.remembers_truly(@country)
  // No well stays crossed off past the third new year.
  claim @population.has_no_stale_findings(@country.climate.today().year)
  claim if @latest is some(latest) { latest.fits(@country.wells) }
  // The past can't be changed.
  claim every method {
    @country.climate.record.size >= old @country.climate.record.size
      and every year, dryness in old @country.climate.record {
        @country.climate.record[year] == dryness
      }
  }

pub fn Savanna.new(seed: Int) -> Savanna {
  var country = Country(seed)
  population = Population(edit country)
  Savanna { country, population }
}

const first_drought = 6
const years_of_history = 52

// A world that has already lived through one drought and the long good years after it, so that its
// elders have real memories. The next drought is two years off.
pub fn Savanna.with_history(seed: Int) -> Savanna {
  var savanna = Savanna(seed)
  savanna.plan_drought(first_drought)
  for _ in 0..years_of_history * ticks_per_year { savanna.step() }
  savanna.country.events.clear()
  savanna
}

pub fn Savanna.today(self) -> Today { @country.climate.today() }

// The first month of a year is 0.
pub fn Savanna.month(self) -> Size { @tick / ticks_per_month % 12 }

pub fn Savanna.is_last_tick_of_year(self) -> Bool { (@tick + 1) % ticks_per_year == 0 }

pub fn Savanna.herds(self) -> read List<Herd> { @population.herds }

pub fn Savanna.elephants(self) -> List<Elephant> { @herds().flat_map(herd => herd.family.members) }

// Returns none if the elephant has died.
pub fn Savanna.find(self, id: Int) -> (Herd, Elephant)? {
  for herd in @herds() {
    for member in herd.family.members {
      if member.id == id { return (herd, member) }
    }
  }

  none
}

pub fn Savanna.step(edit self) {
  @tick += 1
  if @tick % ticks_per_year == 0 { @pass_year() }
  if @tick % ticks_per_month == 0 { @pass_month() }
  @population.step(edit @country)
}

fn Savanna.pass_year(edit self) {
  @country.trails.pass_year(@today().dryness)
  @country.climate.turn_year()
  prove @population.remembers_truly(@country)
  @population.pass_year(edit @country)

  // Strangers bring no beads, so those that were true of last year's record still are.
  proof population.stays_true(@population, old @population, @country)
}

fn Savanna.pass_month(edit self) {
  (dryness, is_rainy) = (@today().dryness, @month() < rainy_months)
  if @latest is some(latest) {
    @latest = latest.next_month(@country.wells, dryness, is_rainy)
  }

  @country.pass_month(dryness, is_rainy)
  prove @population.remembers_truly(@country)
  @population.pass_month(edit @country)
}

// Returns what has happened since the last call.
pub fn Savanna.take_events(edit self) -> List<Event> { replace(edit @country.events, []) }

// ## What the viewer can do

pub fn Savanna.set_year(edit self, year: Int, dryness: Dryness) {
  @country.climate.set_year(year, dryness)
}

pub fn Savanna.plan_drought(edit self, first_year: Int) {
  @country.climate.plan_drought(first_year)
}

pub fn Savanna.plan_good_years(edit self) { @country.climate.plan_good_years() }

// Plans the rain of a future that has been abandoned, and takes nothing else from it.
pub fn Savanna.replay_rain(edit self, later: Savanna) {
  claim @differs_only_in_its_plan(old self) and @country.climate.is_replay_of(later.country.climate)

  @country.climate.replay(later.country.climate)
}

pub spec fn Savanna.differs_only_in_its_plan(self, other: Savanna) -> Bool {
  @tick == other.tick
    and identical(@population, other.population)
    and identical(@latest, other.latest)
    and identical(@country, Country { ..other.country, climate: @country.climate })
    and @country.climate.record == other.country.climate.record
}

// Digging opens a well that refills in any drought, and filling buries one. Nobody is told, so the
// elephants only find out by coming across it. Bare ground has nothing to fill.
pub fn Savanna.apply(edit self, tap: Tap) {
  spec was = (old @country).well_at(tap.place)
  claim identical(@population, old @population) and @changes_no_other_well(old self, tap.place)
  claim if tap.act == :fill and @country.well_at(tap.place) is some(well) { not well.is_open }
  claim if tap.act == :dig {
    @country.well_at(tap.place) is some(well) and well.is_open and well.kind is :spring | :dug
  }

  // It's half full at once, or keeps more if it had more. An open spring or dug well gains nothing.
  claim if tap.act == :dig {
    @country.water_at(tap.place) == if was is some(well) { well.water_once_dug() } else { 2000 }
  }

  if @country.well_index(tap.place) is some(index) {
    @latest = LatestTap { tap, tick: @tick, well: index, untouched: @country.wells[index] }
    match tap.act {
      :dig => @country.wells[index].dig()
      :fill => @country.wells[index].fill_in()
    }
  } else if tap.act == :dig {
    @latest = LatestTap { tap, tick: @tick, well: @country.wells.size, untouched: none }
    @country.wells.push(Well(tap.place, :dug))
  }
}

// The latest tap, if it can be taken back.
pub fn Savanna.tap_to_undo(self) -> Tap? {
  latest = try @latest
  if latest.can_be_undone(@country.wells) { latest.tap } else { none }
}

// Whether this is an earlier copy of `later`, and the tap that `later` can take back is in it too.
// A copy is saved before any tap of its own tick, so the tick tells its latest from any since.
pub fn Savanna.shares_tap_with(self, later: Savanna) -> Bool {
  @tap_to_undo() is not none and @latest?.tick == later.latest?.tick
}

// Takes back the latest tap. Time doesn't go back, and nobody is told.
pub fn Savanna.undo(edit self) {
  require @tap_to_undo() is not none
  spec place = (old @tap_to_undo())?.place

  // It changes no elephant, and nothing in the country but the well at that place.
  claim identical(@population, old @population) and @tick == old @tick
  claim identical(@country, Country { ..old @country, wells: @country.wells })
  claim @country.wells.size <= old @country.wells.size and every k, was in old @country.wells {
    was.place == place or (k < @country.wells.size and identical(@country.wells[k], was))
  }

  claim @tap_to_undo() is none

  latest = @latest.take() else panic("there's something to undo")
  match latest.well_if_undone(@country.wells) {
    some(well) => @country.wells[latest.well] = well
    none => _ = @country.wells.remove(latest.well)
  }
}

// Any tap can be taken back before the world moves on, and then all is as it was.
pub proof fn undoing_at_once_restores_all(before: Savanna, tap: Tap) {
  require tap.act == :dig or before.country.well_index(tap.place) is not none
  claim if before.after_tap(tap) returns some(tapped) {
    tapped.tap_to_undo() == tap
      and if tapped.after_undo() returns some(undone) { undone.differs_only_in_undo(before) }
  }
}

// What can be undone has no say in a tick, so the same history then follows.
pub proof fn undo_has_no_say_in_a_tick(one: Savanna, other: Savanna) {
  require one.differs_only_in_undo(other)
  claim if one.after_step() returns some(next) {
    if other.after_step() returns some(other_next) { next.differs_only_in_undo(other_next) }
  }
}

spec fn Savanna.differs_only_in_undo(self, other: Savanna) -> Bool {
  @tick == other.tick
    and identical(@country, other.country)
    and identical(@population, other.population)
}

// Only the proofs use these three. To a proof, each is none if its call doesn't return.
fn Savanna.after_tap(self, tap: Tap) -> Savanna? {
  var next = self
  next.apply(tap)
  next
}

fn Savanna.after_undo(self) -> Savanna? {
  var next = self
  next.undo()
  next
}

fn Savanna.after_step(self) -> Savanna? {
  var next = self
  next.step()
  next
}

pub spec fn Savanna.changes_no_other_well(self, before: Savanna, place: Size) -> Bool {
  @country.wells.size >= before.country.wells.size and every k, was in before.country.wells {
    was.place == place or identical(@country.wells[k], was)
  }
}
