// What's left where an elephant died. Its beads drift up and go out, and its bones lie for years.
import shading { Quad, Rgba, Vec2, abs, clamp, round, sin, smoothstep, srgb, vec2 }
import ../rules/memory { Memory }
import ../rules/savanna { ticks_per_year }
import ./beads
import ./ink { Ink }
import ./palette
import ./pond { Pond }
import ./shadow { Shadow }
import ./shapes { coverage, ellipse, limb }
import ./walker { Walker }

const years_to_crumble: F32 = 30
const seconds_to_fade: F32 = 5

// `years` is how long the bones have lain, and `seconds` is how long the viewer has had to see it.
pub data Remains { body: Walker, memories: List<Memory>, years: F32 = 0, seconds: F32 = 0 }

pub fn Remains.step(edit self) { @years += 1.0 / ticks_per_year }

pub fn Remains.is_gone(self) -> Bool { @years >= years_to_crumble }

// The body sinks into the ground as its bones come into view.
pub fn Remains.sinking_body(self) -> Walker? {
  if @seconds >= 1.5 { return none }
  Walker { ..@body, gait: 0, wading: @seconds * 1.2, solidity: smoothstep(1.5, 0.3, @seconds) }
}

// Bones that lie in a well only show when it's low.
pub fn Remains.bones(self, ponds: [Pond]) -> Bones {
  alpha = smoothstep(0.4, 1.5, @seconds) * smoothstep(years_to_crumble, 10, @years)
    * (1 - pond.depth_at(ponds, @body.at))
  Bones { at: @body.at, size: @body.size(), facing: @body.turning_to, alpha }
}

pub fn Remains.add_beads(self, edit inks: List<Ink>) {
  if @seconds >= seconds_to_fade { return }
  alpha = smoothstep(seconds_to_fade, 2, @seconds)
  for k, memory in @memories {
    drift = vec2(sin(F32(k) * 2.4 + @seconds * 0.5) * 7, F32(k) * 1.5 - 19) * @seconds
    at = beads.place(@body, k, @memories.size, 0) + drift
    color = palette.of_dryness(memory.dryness)
    inks.push(ink.spot(:glow, at, 13, color.mix(srgb(0xfff3d0), 0.5), alpha * 0.8))
    inks.push(ink.spot(:glass, at, beads.radius_of(memory) * 1.2, color, alpha))
  }
}

pub data Bones { at: Vec2, size: F32, facing: F32, alpha: F32 }

pub fn Bones.quad(self) -> Quad {
  Quad.rectangle(@at + vec2(0, -5) * @size, vec2(56, 20) * @size, 0)
}

pub fn Bones.shadow(self) -> Shadow {
  Shadow { at: @at, radii: vec2(24, 6) * @size, strength: 0.25 * @alpha }
}

pub fn Bones.color_at(self, point: Vec2, pixel: F32) -> Rgba {
  at = (point - @at) * vec2(@facing, 1) / @size
  socket = (at - vec2(12, -5)).length() - 1.3
  skull = max(ellipse(at, vec2(11, -4), vec2(5.2, 4.6)), -socket)
  tusk = min(
    limb(at, vec2(14, -2), vec2(19, 0), 1.1, 0.9),
    limb(at, vec2(19, 0), vec2(24, -2), 0.9, 0.3),
  )
  outline = min(min(skull, tusk), ribs(at))
  color = srgb(0x5c4632).mix(srgb(0xfff8e6), coverage(outline, pixel / @size))
  color.with_alpha(coverage(outline - 0.6, pixel / @size) * @alpha)
}

// Five curved ribs, which are tallest in the middle, stand on a spine.
fn ribs(at: Vec2) -> F32 {
  straight = vec2(at.x + sin(at.y * -0.28) * 2, at.y)
  x = clamp(round(straight.x / 3.8), -4, 0) * 3.8
  rib = limb(straight, vec2(x, 0), vec2(x, abs(x + 6) * 0.55 - 11.5), 0.95, 0.55)
  min(rib, limb(at, vec2(-18, 0.5), vec2(6, -0.5), 0.8, 1.1))
}
