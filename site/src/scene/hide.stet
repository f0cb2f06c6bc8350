// The picture of an elephant, seen from the side. Its parts are measured from between its feet, for
// a grown one that faces right.
import math { pi }
import shading {
  Quad, Rgb, Rgba, Vec2, cos, direction, mix, noise, random, sin, smoothstep, srgb, vec2,
}
import ./shapes { blend, coverage, ellipse, limb }
import ./walker { Walker }

pub fn quad(walker: Walker) -> Quad {
  Quad.rectangle(walker.at + vec2(0, -18) * walker.size(), vec2(66, 44) * walker.size(), 0)
}

// The top of the back, where the string of beads is tied.
pub fn withers(walker: Walker) -> Vec2 {
  walker.at + vec2(walker.facing * 3, -26 + walker.wading * 7) * walker.size()
}

pub fn color_at(walker: Walker, point: Vec2, time: F32, pixel: F32) -> Rgba {
  // It narrows as it turns round, and sinks as it wades.
  width = (if walker.facing < 0 { -1 } else { 1 }) * mix(0.55, 1, walker.facing.abs())
  offset = (point - walker.at) / walker.size()
  at = vec2(offset.x / width, offset.y - walker.wading * 7)
  clock = time + F32(walker.id % 64) * 1.7
  picture = paint(walker, at, clock, pixel / walker.size())
  above_water = smoothstep(1, -1, offset.y - (1 - walker.wading) * 3)
  picture.rgb().with_alpha(picture.a * above_water * walker.solidity)
}

const ivory = srgb(0xfff6df)
const outline = srgb(0x241c20)

fn paint(walker: Walker, feet: Vec2, clock: F32, pixel: F32) -> Rgba {
  at = feet + vec2(0, sin(walker.stride * 2) * 0.45 * walker.gait)
  head = vec2(12, -20.5 - walker.trunk * 1.6)
  far_legs = min(leg(walker, feet, -7, pi), leg(walker, feet, 6.5, pi * 1.5))
  near_legs = min(leg(walker, feet, -9, 0), leg(walker, feet, 4.5, pi * 0.5))
  face = blend(ellipse(at, head, vec2(6.2, 6.6)), trunk(walker, at - head, clock), 2.5)
  body = blend(blend(torso(at, clock), near_legs, 2.5), face, 2)
  (flap, ivories) = (ear(at - head, clock), tusk(walker, at - head))

  skin = skin_color(walker, at)
  var color = outline.mix(skin * 0.5, coverage(far_legs, pixel))
  color = color.mix(skin * light(at), coverage(body, pixel))
  color = color.mix(skin * 0.38, coverage(flap - 0.3, pixel + 1.2) * coverage(body, pixel))
  color = color.mix(skin * (1.12 + smoothstep(-2.5, 0, flap) * 0.3), coverage(flap + 0.3, pixel))
  color = color.mix(outline, coverage((at - head - vec2(3.1, -1.2)).length() - 0.65, pixel))
  color = color.mix(ivory, coverage(ivories, pixel))
  color.with_alpha(coverage(min(min(body, far_legs), min(flap, ivories)) - 0.45, pixel))
}

// Calves are dark and smooth. The old are pale, and their skin is creased.
fn skin_color(walker: Walker, at: Vec2) -> Rgb {
  years = smoothstep(30, 62, walker.age)
  creases = noise(vec2(at.x * 0.9 + at.y * 0.25, at.y * 0.3)) - 0.5
  srgb(0x6d6670).mix(srgb(0x7d6a62), random(walker.id)).mix(srgb(0xb4aeac), years)
    * (1 + creases * (0.08 + years * 0.2))
}

// The sun is high, so the back is bright and the belly is in shade.
fn light(at: Vec2) -> F32 {
  0.66 + smoothstep(-8, -17, at.y) * 0.3 + smoothstep(-20, -27, at.y) * 0.45
}

fn torso(at: Vec2, clock: F32) -> F32 {
  rump = ellipse(at, vec2(-6, -17), vec2(8.6, 8.6))
  chest = ellipse(at, vec2(3, -17.6), vec2(8, 8.8))
  tail = limb(at, vec2(-14, -19), vec2(-16.3 + sin(clock * 2.3) * 1.2, -9.5), 0.6, 0.65)
  min(blend(rump, chest, 4), tail)
}

// Each foot is lifted while it swings forward.
fn leg(walker: Walker, at: Vec2, hip: F32, phase: F32) -> F32 {
  swing = walker.stride + phase
  foot = vec2(hip + sin(swing) * 3.8 * walker.gait, max(cos(swing), 0) * -1.9 * walker.gait)
  max(limb(at, vec2(hip, -14), foot, 3.5, 2.3), at.y - foot.y - 0.4)
}

// The trunk is a chain of links, each of which turns a little further than the last.
fn trunk(walker: Walker, from_head: Vec2, clock: F32) -> F32 {
  (lifted, lowered) = (max(walker.trunk, 0), max(-walker.trunk, 0))
  sip = smoothstep(0.3, 0.9, sin(clock * 2.4)) * lowered
  curl = 0.2 + sin(clock * 1.9) * 0.11 - lifted * 0.72 - lowered * 0.2 + sip * 0.72
  var joint = vec2(3.6, 0.8), angle = 0.98 - lifted * 0.65, nearest: F32 = 99
  for link in 0..5 {
    next = joint + direction(angle) * 3.5
    radius = 3 - F32(link) * 0.42
    nearest = min(nearest, limb(from_head, joint, next, radius, radius - 0.42))
    (joint, angle) = (next, angle + curl)
  }

  nearest
}

fn ear(from_head: Vec2, clock: F32) -> F32 {
  spread = 4.7 + sin(clock * 2.9) * 0.6
  upper = ellipse(from_head, vec2(0.4 - spread, -1.6), vec2(spread, 5.2))
  blend(upper, ellipse(from_head, vec2(-3, 4), vec2(2.4, 3.8)), 3)
}

// Tusks grow all through life.
fn tusk(walker: Walker, from_head: Vec2) -> F32 {
  if walker.age < 5 { return 99 }
  length = 1.2 + walker.age * 0.065
  (root, bend) = (vec2(3, 4.2), vec2(3, 4.2) + vec2(0.75, 0.66) * length)
  min(
    limb(from_head, root, bend, 1, 0.85),
    limb(from_head, bend, bend + vec2(length, -0.1), 0.85, 0.3),
  )
}
