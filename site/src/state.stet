// What the page knows, and the ways in which the viewer can change it.
import extra/gestures { Motion }
import ./camera { Camera }
import ./world { World }

// On this land most families meet the first drought with an elder who remembers, and one doesn't.
pub const first_seed = 60
const ticks_per_second = 60.0

// The world isn't kept on the GPU, so it goes on if the browser takes that away for a while.
pub var world = World(first_seed)
pub var camera = Camera()
var unspent_ticks = 0.25

pub fn advance(seconds: F64) {
  @unspent_ticks += seconds * ticks_per_second
  while @unspent_ticks >= 1.0 {
    @world.step()
    @unspent_ticks -= 1.0
  }

  @world.animate(F32(seconds))
}

pub fn resize(width: F64, height: F64) {
  if (width, height) != (@camera.width, @camera.height) { @camera.resize(width, height) }
}

pub fn move_camera(motion: Motion) { @camera.follow(motion) }
