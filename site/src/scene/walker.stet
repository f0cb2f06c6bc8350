// One elephant's body, which walks toward wherever its family needs it to be.
import math { tau }
import shading { Vec2, clamp, mix, sign, smoothstep, vec2 }
import ../rules/herd { pace }
import ./shadow { Shadow }

// Where to stand, what to face once there, and how to hold the trunk. `trunk` is -1 to reach down
// for water or grass, 0 to hang, and 1 to be lifted to the wind.
pub data Station { at: Vec2, faces: Vec2, trunk: F32 = 0 }

// `facing` is 1 for the right and -1 for the left. `stride` is the angle that the legs have reached
// in their cycle, and `gait` is 0 at rest and 1 at a walk. `wading` is 1 in deep water.
// `solidity` only falls from 1 after it has died. `drunk` is all that it has been seen to drink.
pub data Walker {
  id: Int,
  at: Vec2,
  age: F32,
  facing: F32 = 1,
  turning_to: F32 = 1,
  stride: F32 = 0,
  gait: F32 = 0,
  trunk: F32 = 0,
  wading: F32 = 0,
  solidity: F32 = 1,
  drunk: Int = 0,
  ticks_since_drink: F32 = 0,
}

// Stragglers hurry, so that everyone has reached a well by the time the family drinks.
const top_speed: F32 = pace * 2.1

pub fn Walker.step(edit self, station: Station) {
  to_go = station.at - @at
  speed = min(to_go.length() * 0.09, top_speed)
  @at += to_go.normalize_or_zero() * speed
  @gait = mix(@gait, smoothstep(0.03, 0.4, speed), 0.15)
  @stride = (@stride + min(speed, 1.1) * 0.17 / @size()).floor_mod(tau)

  // It takes a clear reason to turn round, or an elephant walking up the screen would dither.
  heading = if speed > 0.25 { to_go } else { station.faces - @at }
  if heading.x.abs() > heading.length() * 0.25 { @turning_to = sign(heading.x) }
  @facing = clamp(@facing + @turning_to * 0.16, -1, 1)
  @trunk = mix(@trunk, if station.trunk < 0 and speed > 0.3 { 0 } else { station.trunk }, 0.06)
}

// This is 1 at about 35. They go on growing a little all their lives.
pub fn Walker.size(self) -> F32 { 1.14 - 0.72 * (@age * -0.048).exp() }

pub fn Walker.middle(self) -> Vec2 { @at + vec2(0, -15) * @size() }

pub fn Walker.shadow(self) -> Shadow {
  Shadow {
    at: @at + vec2(3, 0) * @size(),
    radii: vec2(22, 6.5) * @size(),
    strength: 0.5 * @solidity,
  }
}
