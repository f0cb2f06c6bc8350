// The savanna, together with all that moves only for the eye.
import ./rules/savanna { Savanna }
import ./scene/season { Season }

pub type World { pub savanna: Savanna, pub readonly season: Season }

pub fn World.new(seed: Int) -> World {
  World { savanna: Savanna.with_history(seed), season: Season() }
}

// Moves the world on by one tick.
pub fn World.step(edit self) {
  @savanna.step()
  @savanna.country.events.clear()
  @season.follow(@savanna)
}

// Ripples and leaves move at one speed, however fast the years go by.
pub fn World.animate(edit self, seconds: F32) {
  // An F32 would soon be too coarse to animate by, so the clock goes round once an hour.
  @season.time = (@season.time + seconds).floor_mod(3600)
}
