// The savanna at one moment, together with its story and all that moves only for the eye.
//
// game.stet has the viewer's taps and tries. To go back, it puts a saved copy of a whole World in
// this one's place, so a new field needs no code of its own for that. To take back a tap, it calls
// `undo` on this World, and on each copy that has the tap.
import ./reckoning/reckoning { Reckoning }
import ./rules/event { Event }
import ./rules/savanna { Savanna }
import ./scene/cast { Cast }
import ./scene/figure { Figure }
import ./scene/flora { Prop }
import ./scene/remains { Remains }
import ./scene/scenery
import ./scene/pond { Pond }
import ./scene/season { Season }
import ./story/journal { Journal }

// There is a pond for each well, in the same order. The props never change, so the copies share
// them.
pub type World {
  pub savanna: Savanna,
  pub readonly season: Season,
  pub readonly props: Frozen<List<Prop>>,
  pub readonly remains: List<Remains> = [],
  pub readonly journal: Journal = Journal(),
  pub readonly cast: Cast = Cast(),
  pub readonly ponds: List<Pond> = [],
}

const ticks_to_settle = 200

pub fn World.new(seed: Int) -> World {
  savanna = Savanna.with_history(seed)
  props = Frozen.of(scenery.scatter(savanna.country, seed))
  var world = World { savanna, season: Season(), props }
  world.follow_wells(1)

  // The elephants need a moment to spread out and find their places.
  for _ in 0..ticks_to_settle { world.step() }
  world
}

// Moves the world on by one tick, and returns what happened in it.
pub fn World.step(edit self) -> ignorable List<Event> {
  is_new_year = @savanna.is_last_tick_of_year()
  @savanna.step()
  if is_new_year { @journal.note_weather(@savanna.country.climate.record) }
  events = @savanna.take_events()
  for event in events { @witness(event) }
  for edit remains in @remains { remains.step() }
  @remains.retain(remains => not remains.is_gone())
  @season.step(@savanna)
  @cast.step(@savanna)
  events
}

pub fn World.note_closing(edit self, reckoning: Reckoning) { @journal.note_closing(reckoning) }

// Takes back the latest tap. A well in bare ground was the newest, so its pond is the last. Any
// other pond eases back as the world settles.
pub fn World.undo(edit self) {
  @savanna.undo()
  @ponds.truncate(@savanna.country.wells.size)
}

// Makes the pond at this place look like its well at once. There may be no well there, or no pond
// for it yet.
pub fn World.snap_pond(edit self, place: Size) {
  if @savanna.country.well_index(place) is some(k) and edit @ponds.get(k) is some(pond) {
    pond.follow(@savanna.country.wells[k], 1)
  }
}

// Call this on an earlier copy that takes the place of `abandoned`. It plans the same rain, and
// clears the story.
pub fn World.take_over_from(edit self, abandoned: World) {
  @savanna.replay_rain(abandoned.savanna)
  @journal.clear()
}

pub spec fn World.differs_only_in_plan_and_story(self, other: World) -> Bool {
  @savanna.differs_only_in_its_plan(other.savanna)
    and identical(self, World { ..other, savanna: @savanna, journal: @journal })
}

fn World.witness(edit self, event: Event) {
  @journal.note(event, @savanna)
  if event.what is :died(elephant, _, _) and @cast.walkers.get(elephant.id) is some(body) {
    @remains.push(Remains { body, memories: elephant.beads })
  }
}

// Ripples and leaves move at one speed, however fast the years go by.
pub fn World.animate(edit self, seconds: F32) {
  @season.animate(@savanna, seconds)
  @journal.age(seconds)
  for edit remains in @remains { remains.seconds += seconds }
}

// This goes on in a pause too, so that the viewer sees a well being dug or filled.
pub fn World.settle(edit self, seconds: F32) {
  @follow_wells(min(seconds * 2.5, 1))
  @cast.wade(@ponds)
}

fn World.follow_wells(edit self, rate: F32) {
  for k, well in @savanna.country.wells {
    if k == @ponds.size { @ponds.push(Pond(@savanna.country.land.places[well.place])) }
    @ponds[k].follow(well, rate)
  }
}

// From back to front.
pub fn World.figures(self) -> List<Figure> {
  var figures = @props.map(prop => Figure.prop(prop))
  for _, walker in @cast.walkers { figures.push(:elephant(walker)) }
  for remains in @remains {
    figures.push(:bones(remains.bones(@ponds)))
    if remains.sinking_body() is some(body) { figures.push(:elephant(body)) }
  }

  figures.sort_by(figure => figure.foot().y)
  figures
}
