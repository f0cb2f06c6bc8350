// What the page knows, and the ways in which the viewer can change it.
import extra/gestures { Motion }
import ./camera { Camera }
import ./rules/climate { Dryness }
import ./world { World }

// On this land most families meet the first drought with an elder who remembers, and one doesn't.
pub const first_seed = 60
const ticks_per_second = 60.0

pub table Speed | factor: Int | label: Str {
  paused        | 0           | "Pause"
  walking       | 1           | "Walking pace"
  years         | 4           | "Watch the years"
  decades       | 16          | "Watch the decades"
}

// The world isn't kept on the GPU, so it goes on if the browser takes that away for a while.
pub var world = World(first_seed)
pub var camera = Camera()

pub var speed: Speed = if Window.matches_media("(prefers-reduced-motion: reduce)") {
  :paused
} else {
  :walking
}

var unspent_ticks = 0.25

pub fn advance(seconds: F64) {
  @unspent_ticks += seconds * ticks_per_second * F64(@speed.factor)
  while @unspent_ticks >= 1.0 {
    @world.step()
    @unspent_ticks -= 1.0
  }

  if @speed != :paused { @world.animate(F32(seconds)) }
}

pub fn resize(width: F64, height: F64) {
  if (width, height) != (@camera.width, @camera.height) { @camera.resize(width, height) }
}

pub fn move_camera(motion: Motion) { @camera.follow(motion) }

pub fn set_speed(speed: Speed) { @speed = speed }

// ## The rain

// `ahead` is 0 for next year.
pub fn plan_year(ahead: Int, dryness: Dryness) {
  @world.savanna.country.climate.set_year(next_year() + ahead, dryness)
}

pub fn plan_drought() { @world.savanna.country.climate.plan_drought(next_year()) }

pub fn plan_good_years() { @world.savanna.country.climate.plan_good_years() }

fn next_year() -> Int { @world.savanna.today().year + 1 }
