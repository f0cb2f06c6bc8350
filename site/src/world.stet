// The savanna, together with all that moves only for the eye.
import ./reckoning/reckoning { NamedTap }
import ./reckoning/tries { Tries }
import ./rules/event { Event }
import ./rules/savanna { Savanna, ticks_per_year }
import ./rules/tap { Tap }
import ./scene/cast { Cast }
import ./scene/figure { Figure }
import ./scene/flora { Prop }
import ./scene/remains { Remains }
import ./scene/scenery
import ./scene/pond { Pond }
import ./scene/season { Season }
import ./story/journal { Journal }
import ./story/names

// All of a world that changes as time passes.
data Snapshot {
  savanna: Savanna,
  season: Season,
  remains: List<Remains>,
  journal: Journal,
  cast: Cast,
  ponds: List<Pond>,
}

// There is a pond for each well, in the same order. `year_start` is the world as this year began,
// or as the land opened if that's later. `before_drought` is the last `year_start` before the
// rains last failed.
pub type World {
  pub savanna: Savanna,
  pub readonly season: Season,
  pub readonly props: List<Prop>,
  pub readonly remains: List<Remains> = [],
  pub readonly journal: Journal = Journal(),
  pub readonly cast: Cast = Cast(),
  pub readonly ponds: List<Pond> = [],
  pub readonly tries: Tries = Tries(),
  year_start: Frozen<Snapshot>? = none,
  before_drought: Frozen<Snapshot>? = none,
}

const ticks_to_settle = 200

pub fn World.new(seed: Int) -> World {
  savanna = Savanna.with_history(seed)
  var world = World { props: scenery.scatter(savanna.country, seed), savanna, season: Season() }
  world.follow_wells(1)

  // The elephants need a moment to spread out and find their places.
  for _ in 0..ticks_to_settle { world.step() }
  world.year_start = world.snapshot()
  world
}

fn World.snapshot(self) -> Frozen<Snapshot> {
  Frozen.of(Snapshot {
    savanna: @savanna,
    season: @season,
    remains: @remains,
    journal: @journal,
    cast: @cast,
    ponds: @ponds,
  })
}

// Moves the world on by one tick.
pub fn World.step(edit self) {
  // Neither the reckoning nor anything else here has a say in what an elephant does.
  claim identical(@savanna, left_to_itself(old @savanna))

  is_new_year = (@savanna.tick + 1) % ticks_per_year == 0
  was_reckoning = @tries.is_reckoning()
  if is_new_year { @turn_year() }
  @savanna.step()
  if is_new_year { @journal.note_weather(@savanna.country.climate.record) }
  events = @savanna.take_events()
  for event in events { @witness(event) }
  @tries.watch(events, @savanna)

  // This line comes last, so that a busy new year can't push it out of the story.
  if was_reckoning and @tries.current is some(reckoning) and not reckoning.is_open() {
    @journal.note_closing(reckoning)
  }

  for edit remains in @remains { remains.step() }
  @remains.retain(remains => not remains.is_gone())
  @season.step(@savanna)
  @cast.step(@savanna)
  if is_new_year { @year_start = @snapshot() }
}

spec fn left_to_itself(savanna: Savanna) -> Savanna {
  var next = savanna
  next.step()
  _ = next.take_events()
  next
}

// This comes before the year's first tick, so that all that happens in that tick belongs to it.
fn World.turn_year(edit self) {
  has_begun = @tries.turn_year(@savanna.country.climate.next_year(), @savanna.herds())
  if has_begun { @before_drought = @year_start }
}

pub fn World.apply(edit self, tap: Tap) {
  @savanna.apply(tap)
  @tries.note_tap(NamedTap { tap, well: names.of_well(@savanna.country, tap.place) })
}

// Takes back the latest dig or fill. A well in bare ground was the newest, so its pond is the last.
pub fn World.undo(edit self) {
  // It's gone from the saved copies too, so going back can't bring it back.
  claim if @year_start is some(then) { not then.savanna.shares_tap_with(old @savanna) }
  claim if @before_drought is some(then) { not then.savanna.shares_tap_with(old @savanna) }

  @year_start = @year_start.map(then => without_tap(then, @savanna))
  @before_drought = @before_drought.map(then => without_tap(then, @savanna))
  @savanna.undo()
  @ponds.truncate(@savanna.country.wells.size)
  @tries.forget_latest_tap()
}

// A saved copy, as it would be if the tap that's now being taken back had been taken back then.
fn without_tap(saved: Frozen<Snapshot>, now: Savanna) -> Frozen<Snapshot> {
  claim if saved.savanna.shares_tap_with(now) {
    identical(result.savanna, undone(saved.savanna)) and identical(result.remains, saved.remains)
  } else {
    identical(result, saved)
  }

  if not saved.savanna.shares_tap_with(now) { return saved }
  var savanna = saved.savanna, ponds = saved.ponds
  place = savanna.tap_to_undo()?.place else panic("it has the tap")
  savanna.undo()
  ponds.truncate(savanna.country.wells.size)
  if savanna.country.well_index(place) is some(k) and edit ponds.get(k) is some(pond) {
    pond.follow(savanna.country.wells[k], 1)
  }

  Frozen.of(Snapshot { ..saved, savanna, ponds })
}

spec fn undone(savanna: Savanna) -> Savanna {
  var next = savanna
  next.undo()
  next
}

// The year that trying again would return to. It's none until a drought has come.
pub fn World.year_to_try_from(self) -> Size? {
  @before_drought.map(then => then.savanna.today().year)
}

// Goes back to before the latest drought, and plans the same rain.
pub fn World.try_again(edit self) {
  // No bead, water or road remains from the abandoned years, and nor do any bones.
  claim if old @before_drought is some(then) {
    @savanna.differs_only_in_its_plan(then.savanna)
      and identical(@remains, then.remains)
      and @savanna.country.climate.is_replay_of((old @savanna).country.climate)
  }

  then = @before_drought else panic("there's nothing to try again until a drought has come")
  abandoned = replace(edit @savanna, then.savanna)
  @savanna.replay_rain(abandoned)
  (@season, @remains, @cast, @ponds) = (then.season, then.remains, then.cast, then.ponds)
  @journal = then.journal
  @journal.clear()
  @year_start = then
  @tries.start_another()
}

fn World.witness(edit self, event: Event) {
  @journal.note(event, @savanna)
  if event.what is :died(elephant, _, _) and @cast.walkers.get(elephant.id) is some(body) {
    @remains.push(Remains { body, memories: elephant.beads })
  }
}

// Ripples and leaves move at one speed, however fast the years go by.
pub fn World.animate(edit self, seconds: F32) {
  @season.animate(@savanna, seconds)
  @journal.age(seconds)
  for edit remains in @remains { remains.seconds += seconds }
}

// This goes on in a pause too, so that the viewer sees a well being dug or filled.
pub fn World.settle(edit self, seconds: F32) {
  @follow_wells(min(seconds * 2.5, 1))
  @cast.wade(@ponds)
}

fn World.follow_wells(edit self, rate: F32) {
  for k, well in @savanna.country.wells {
    if k == @ponds.size { @ponds.push(Pond(@savanna.country.land.places[well.place])) }
    @ponds[k].follow(well, rate)
  }
}

// From back to front.
pub fn World.figures(self) -> List<Figure> {
  var figures = @props.map(prop => Figure.prop(prop))
  for _, walker in @cast.walkers { figures.push(:elephant(walker)) }
  for remains in @remains {
    figures.push(:bones(remains.bones(@ponds)))
    if remains.sinking_body() is some(body) { figures.push(:elephant(body)) }
  }

  figures.sort_by(figure => figure.foot().y)
  figures
}
