// The soil and the grass, which spreads out from the heart of the plain in the rain and shrinks
// back in a drought.
import shading { Rgb, Rgba, Vec2, floor, fract, mix, noise, rgba, sin, smoothstep, srgb, vec2 }
import ../rules/land { fertility }
import ./season { Season }
import ./shapes { cell_random, coverage, cracks, limb, patches }

// The land is seen from a slant, so whatever lies flat on it is this much shorter than it's wide.
pub const slant: F32 = 0.6

const sand = srgb(0xd9a968)
const red_earth = srgb(0xb56f45)
const clay = srgb(0xdcb880)
const straw = srgb(0xc4a254)
const young_grass = srgb(0x8ca54c)
const deep_grass = srgb(0x558648)
const dust = srgb(0xf0d9a8)

// What elephants and wells have done to the ground at one point. Both run from 0 to 1.
pub data Marks { wear: F32 = 0, moisture: F32 = 0 }

pub fn Marks.to_texel(self) -> Rgba { rgba(@wear, @moisture, 0, 1) }

pub fn Marks.from_texel(texel: Rgba) -> Marks { Marks { wear: texel.r, moisture: texel.g } }

pub fn color_at(at: Vec2, season: Season, marks: Marks, pixel: F32) -> Rgb {
  flat = vec2(at.x, at.y / slant)
  (fertile, patch, grain) = (fertility(at), patches(flat * 0.009), patches(flat * 0.11))
  growth = vigor(fertile, marks, season) + (patch - 0.5) * 0.7 + (grain - 0.5) * 0.13
  grass = grass_color(growth, max(season.green, marks.moisture))
  land = soil_color(flat, fertile, patch, season).mix(grass, smoothstep(0.48, 0.56, growth) * 0.92)
  tuft = coverage(tufts(at, growth, season.time), pixel) * smoothstep(0.4, 0.2, marks.wear)
  with_road(land, marks.wear, grain).mix(grass * 0.55, tuft * 0.75) * (0.94 + grain * 0.12)
}

const tuft_cell = vec2(17, 12)

// The distance to the nearest blade of long grass. Each cell of a grid may hold one tuft, and more
// of them do as the grass thickens.
fn tufts(at: Vec2, growth: F32, time: F32) -> F32 {
  cell = at.over(tuft_cell).map(floor)
  (x, y) = (cell_random(cell, 0), cell_random(cell, 1))
  height = smoothstep(0, 0.25, growth * 0.42 + 0.04 - fract(x * 37 + y * 91)) * 5.5
  if height < 0.5 { return 99 }

  from_root = at - (cell + vec2(0.3 + x * 0.4, 0.55 + y * 0.4)) * tuft_cell
  lean = sin(time * 1.6 + cell.x * 0.35 + cell.y * 0.2) * 0.16
  var nearest: F32 = 99
  for blade in 0..3 {
    side = F32(blade - 1)
    tip = vec2(side * 0.55 + lean, side.abs() * 0.25 - 1) * height
    nearest = min(nearest, limb(from_root, vec2(side * 0.7, 0), tip, 0.45, 0.1))
  }

  nearest
}

// Grass covers the ground where this is over about a half.
fn vigor(fertile: F32, marks: Marks, season: Season) -> F32 {
  from_rain = fertile * 0.6 + season.green * 0.6 - season.parched * 0.2
  from_rain + marks.moisture * (1.15 - from_rain)
}

// A busy road is bare dust between dark verges. A forgotten one breaks into scraps, and then is
// only a shadow.
fn with_road(land: Rgb, wear: F32, grain: F32) -> Rgb {
  bare = smoothstep(0.22, 0.62, wear * (0.35 + grain * 1.3))
  (land * (1 - smoothstep(0, 0.28, wear) * 0.24)).mix(dust, bare * 0.8)
}

fn soil_color(flat: Vec2, fertile: F32, patch: F32, season: Season) -> Rgb {
  redness = smoothstep(0.3, 0.75, patches(flat * 0.003 + vec2(9, 3)) + (0.3 - fertile) * 0.35)
  ridges = smoothstep(0.35, 0.65, noise(vec2(flat.x * 0.008, flat.y * 0.045 + patch * 7)))
  color = sand.mix(red_earth, redness * 0.8) * (1 - ridges * 0.08 * (1 - fertile))

  // The ground that was wettest bakes to clay.
  baked = smoothstep(0.3, 0.7, fertile * patch * season.parched * 1.15)
  if baked == 0 { return color }
  crack = smoothstep(0.09, 0.02, cracks(flat * 0.05))
  color.mix(clay, baked * 0.55).mix(red_earth * 0.6, crack * baked * baked * 0.4)
}

// The grass deepens in steps, as washes of paint would.
fn grass_color(growth: F32, green: F32) -> Rgb {
  fresh = mix(smoothstep(0.66, 0.7, growth), smoothstep(0.5, 0.9, growth), 0.6)
  lush = mix(smoothstep(0.98, 1.02, growth), smoothstep(0.85, 1.3, growth), 0.65)
  straw.mix(young_grass, fresh * smoothstep(0.05, 0.45, green)).mix(deep_grass, lush)
}
