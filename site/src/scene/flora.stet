// The pictures of trees, bushes and rocks. Each is measured from the middle of its foot.
import math { pi }
import shading { Quad, Rgb, Rgba, Vec2, direction, fract, mix, noise, sin, smoothstep, srgb, vec2 }
import ./season { Season }
import ./shadow { Shadow }
import ./shapes { blend, coverage, ellipse, limb }

pub type Kind = acacia | baobab | palm | bush | rock

// `seed` runs from 0 to 1, and makes each one a little different.
pub data Prop { kind: Kind, at: Vec2, size: F32, seed: F32 }

table extent(kind: Kind) -> Vec2 {
  :acacia => vec2(76, 52)
  :baobab => vec2(66, 62)
  :palm   => vec2(64, 64)
  :bush   => vec2(28, 18)
  :rock   => vec2(44, 30)
}

pub fn Prop.quad(self) -> Quad {
  size = extent(@kind) * @size
  Quad.rectangle(@at + vec2(0, 3 - size.y / 2), size, 0)
}

pub fn Prop.shadow(self, season: Season) -> Shadow {
  width = extent(@kind).x * @size * 0.44
  strength = if @kind is :rock | :palm { 0.4 } else { 0.2 + leafiness(season) * 0.26 }
  Shadow { at: @at + vec2(width * 0.22, 0), radii: vec2(width, width * 0.3), strength }
}

fn leafiness(season: Season) -> F32 { 1 - season.parched }

pub fn Prop.color_at(self, point: Vec2, season: Season, pixel: F32) -> Rgba {
  // Half of them are mirrored, and all but rocks lean with the wind.
  offset = (point - @at) / @size
  lean = if @kind == :rock { 0 } else { sin(season.time * 1.1 + @at.x * 0.02) * offset.y * 0.025 }
  at = vec2((if @seed < 0.5 { -offset.x } else { offset.x }) + lean, offset.y)
  match @kind {
    :acacia => acacia(at, @seed, season, pixel / @size)
    :baobab => baobab(at, @seed, season, pixel / @size)
    :palm => palm(at, @seed, pixel / @size)
    :bush => bush(at, @seed, season, pixel / @size)
    :rock => rock(offset, @seed, pixel / @size)
  }
}

// A branch, with two twigs at its end.
fn bough(at: Vec2, from: Vec2, to: Vec2, radius: F32) -> F32 {
  fork = from.mix(to, 0.62)
  twigs =
    min(limb(at, fork, to + vec2(-7, 0.5), 0.6, 0.25), limb(at, fork, to + vec2(7, 1), 0.6, 0.25))
  min(limb(at, from, to, radius, 0.35), twigs)
}

// Puts leaves over wood. `crown` is their outline, and `sunlit` is 1 along its top. In a drought
// they yellow, and then fall in patches.
fn in_leaf(at: Vec2, wood: Rgba, crown: F32, sunlit: F32, season: Season, pixel: F32) -> Rgba {
  clumps = noise(at * vec2(0.3, 0.55))
  leaves = max(crown + (clumps - 0.5) * 2.6, (clumps - leafiness(season) * 1.1 - 0.12) * 6)
  light = smoothstep(0.3, 0.75, sunlit + (clumps - 0.5) * 0.7)
  fresh = srgb(0x27512f).mix(srgb(0x6c9a3c), light)
  faded = srgb(0x6b5a2c).mix(srgb(0xa8913f), light)
  wood.mix(faded.mix(fresh, smoothstep(0.05, 0.45, season.green)).opaque(), coverage(leaves, pixel))
}

const bark = srgb(0x4a3226)

fn acacia(at: Vec2, seed: F32, season: Season, pixel: F32) -> Rgba {
  fork = vec2(2, -11 - seed * 5)
  (left, top, right) = (vec2(-17, -29), vec2(1, -38), vec2(19, -30 - fract(seed * 7) * 5))
  boughs =
    min(bough(at, fork, left, 1.3), min(bough(at, fork, top, 1.3), bough(at, fork, right, 1.2)))
  wood = min(limb(at, Vec2.zero(), fork, 2, 1.4), boughs)

  // The crown is three flat layers.
  upper = ellipse(at, top - vec2(0, 2), vec2(24, 5.5))
  lower =
    min(ellipse(at, left - vec2(0, 2), vec2(16, 4.2)), ellipse(at, right - vec2(0, 2), vec2(15, 4)))
  middle = if upper < lower { top.y } else if at.x < 0 { left.y } else { right.y }
  sunlit = smoothstep(3, -6, at.y - middle)
  in_leaf(at, bark.with_alpha(coverage(wood, pixel)), min(upper, lower), sunlit, season, pixel)
}

fn baobab(at: Vec2, seed: F32, season: Season, pixel: F32) -> Rgba {
  var wood = max(limb(at, vec2(0, -3), vec2(0, -27), 8.5, 5.5), at.y - 1), crown: F32 = 99
  for k in 0..4 {
    tip = vec2(0, -30) + direction(-2.75 + F32(k) * 0.76 + seed * 0.15) * vec2(22, 20)
    wood = blend(wood, bough(at, vec2(0, -28), tip, 2.6), 1.5)
    crown = min(crown, ellipse(at, tip, vec2(9, 4)))
  }

  streaks = noise(vec2(at.x * 0.7, at.y * 0.08))
  color = srgb(0xa98268).mix(srgb(0x5e4236), smoothstep(-6, 8, at.x) * 0.8 + streaks * 0.2)
  in_leaf(at, color.with_alpha(coverage(wood, pixel)), crown, 0.55, season, pixel)
}

// A palm has its roots in the spring, so it's green in any year.
fn palm(at: Vec2, seed: F32, pixel: F32) -> Rgba {
  top = vec2(6 + seed * 4, -42)
  trunk = limb(at + vec2(sin(at.y / top.y * pi) * 3, 0), Vec2.zero(), top, 1.9, 1.2)
  var fronds: F32 = 99
  for k in 0..7 {
    outward = direction(-3.5 + F32(k) * 0.64 + seed * 0.1)
    (middle, tip) = (top + outward * 10, top + outward * 18 + vec2(0, 6))
    fronds = min(fronds, min(limb(at, top, middle, 0.8, 2.3), limb(at, middle, tip, 2.3, 0.3)))
  }

  green = srgb(0x1f5238).mix(srgb(0x5fa048), smoothstep(8, -10, at.y - top.y) + fronds * 0.15)
  wood = (srgb(0x75533a) * mix(0.8, 1.1, fract(at.y * 0.3))).with_alpha(coverage(trunk, pixel))
  wood.mix(green.opaque(), coverage(fronds + sin((at - top).length() * 3.2) * 0.35, pixel))
}

fn bush(at: Vec2, seed: F32, season: Season, pixel: F32) -> Rgba {
  var wood: F32 = 99
  for k in 0..5 {
    tip = direction(-2.7 + F32(k) * 0.55 + seed * 0.2) * (7 + fract(seed * 9 + F32(k) * 0.6) * 3)
    wood = min(wood, limb(at, Vec2.zero(), tip, 0.55, 0.2))
  }

  crown = min(
    ellipse(at, vec2(-3, -5.5), vec2(7, 5.5)),
    ellipse(at, vec2(4.5, -4), vec2(5 + seed * 2, 4)),
  )
  sunlit = smoothstep(0, -11, at.y)
  in_leaf(
    at + vec2(seed * 99, 0),
    bark.with_alpha(coverage(wood, pixel)),
    crown,
    sunlit,
    season,
    pixel,
  )
}

// A boulder, with a smaller one leaning on it.
fn rock(at: Vec2, seed: F32, pixel: F32) -> Rgba {
  lumps = (noise(at * 0.16 + vec2(seed * 99, 0)) - 0.5) * 4
  (big, small) = (vec2(0, -4), vec2(mix(-11, 11, seed), -1))
  behind = ellipse(at, big, vec2(12, 8 + fract(seed * 9) * 10)) + lumps
  in_front = ellipse(at, small, vec2(7, 6)) + lumps * 0.5
  color = stone(at - big, lumps).mix(stone((at - small) * 2, lumps), coverage(in_front, pixel))
  color.with_alpha(coverage(max(min(behind, in_front), at.y - 2 + at.x * at.x * 0.006), pixel))
}

fn stone(from_middle: Vec2, lumps: F32) -> Rgb {
  away_from_sun = from_middle.x * 0.7 + from_middle.y * 0.6 + lumps * 2
  srgb(0xd2a47e)
    .mix(srgb(0xa4755a), smoothstep(-6, -4, away_from_sun))
    .mix(srgb(0x6e4a42), smoothstep(2, 4, away_from_sun))
}
