// A world, and what the viewer can do to its history: make a tap, take it back, and try a drought
// again.
import ./reckoning/reckoning { NamedTap }
import ./reckoning/tries { Tries }
import ./rules/savanna { Savanna }
import ./rules/tap { Tap }
import ./story/names
import ./world { World }

// `year_start` is the world as this year began, or as the land opened if that's later.
// `before_drought` is the last `year_start` before the rains last failed.
pub type Game {
  pub world: World,
  pub readonly tries: Tries = Tries(),
  year_start: Frozen<World>,
  before_drought: Frozen<World>? = none,
}

pub fn Game.new(seed: Int) -> Game {
  world = World(seed)
  Game { year_start: Frozen.of(world), world }
}

// Moves the world on by one tick, and keeps the reckoning up with it.
pub fn Game.step(edit self) {
  // Neither the reckoning, the story nor the picture has a say in what an elephant does.
  claim identical(@world.savanna, left_to_itself(old @world.savanna))

  is_new_year = @world.savanna.is_last_tick_of_year()
  was_reckoning = @tries.is_reckoning()
  if is_new_year { @turn_year() }
  events = @world.step()
  @tries.watch(events, @world.savanna)

  // This line comes last, so that a busy new year can't push it out of the story.
  if was_reckoning and @tries.current is some(reckoning) and not reckoning.is_open() {
    @world.note_closing(reckoning)
  }

  if is_new_year { @year_start = Frozen.of(@world) }
}

spec fn left_to_itself(savanna: Savanna) -> Savanna {
  var next = savanna
  next.step()
  _ = next.take_events()
  next
}

// This comes before the year's first tick, so that all that happens in that tick belongs to it.
fn Game.turn_year(edit self) {
  has_begun = @tries.turn_year(@world.savanna.country.climate.next_year(), @world.savanna.herds())
  if has_begun { @before_drought = @year_start }
}

// ## Taps

pub fn Game.apply(edit self, tap: Tap) {
  @world.savanna.apply(tap)
  @tries.note_tap(NamedTap { tap, well: names.of_well(@world.savanna.country, tap.place) })
}

// Takes back the latest tap.
pub fn Game.undo(edit self) {
  // It's gone from the saved copies too, so going back can't bring it back.
  claim not @year_start.savanna.shares_tap_with(old @world.savanna)
  claim if @before_drought is some(then) { not then.savanna.shares_tap_with(old @world.savanna) }

  @year_start = without_tap(@year_start, @world.savanna)
  @before_drought = @before_drought.map(then => without_tap(then, @world.savanna))
  @world.undo()
  @tries.forget_latest_tap()
}

// A saved copy, as it would be if the tap that's now being taken back had been taken back then.
fn without_tap(saved: Frozen<World>, now: Savanna) -> Frozen<World> {
  claim if saved.savanna.shares_tap_with(now) {
    identical(result.savanna, undone(saved.savanna)) and identical(result.remains, saved.remains)
  } else {
    identical(result, saved)
  }

  if not saved.savanna.shares_tap_with(now) { return saved }
  tap = saved.savanna.tap_to_undo() else panic("it has the tap")
  var world = copy saved.value
  world.undo()

  // Nobody watches a copy settle, so going back would otherwise show the tap for a moment.
  world.snap_pond(tap.place)
  Frozen.of(world)
}

spec fn undone(savanna: Savanna) -> Savanna {
  var next = savanna
  next.undo()
  next
}

// ## Going back

// The year that trying again would return to. It's none until a drought has come.
pub fn Game.year_to_try_from(self) -> Size? {
  @before_drought.map(then => then.savanna.today().year)
}

// Goes back to before the latest drought, and plans the same rain.
pub fn Game.try_again(edit self) {
  // No bead, water or road remains from the abandoned years, and nor do any bones.
  claim if old @before_drought is some(then) {
    @world.differs_only_in_plan_and_story(then)
      and @world.savanna.country.climate.is_replay_of((old @world).savanna.country.climate)
  }

  then = @before_drought else panic("there's nothing to try again until a drought has come")
  abandoned = replace(edit @world, then.value)
  @world.take_over_from(abandoned)
  @year_start = then
  @tries.start_another()
}
