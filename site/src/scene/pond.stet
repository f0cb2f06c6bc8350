// A well as it's seen: a basin of mud, and water that shrinks toward its middle.
import math { tau }
import shading {
  Quad, Rgb, Rgba, Vec2, abs, direction, mix, noise, round, sin, smoothstep, srgb, vec2,
}
import ../rules/well { Kind, Well }
import ./ground { slant }
import ./season { Season }
import ./shapes { coverage, cracks }

// `level` is the share of the basin that has water in it, and `buried` is 1 once it's filled in.
// Both follow the well smoothly. `stones` is the size of the stones round a deep well.
pub data Pond { at: Vec2, radius: F32, level: F32, buried: F32 = 0, stones: F32 = 0 }

pub table radius_of(kind: Kind) -> F32 {
  :pan    => 36
  :pool   => 47
  :spring => 42
  :dug    => 36
}

// A new pond opens out from nothing.
pub fn Pond.new(at: Vec2) -> Pond { Pond { at, radius: 1, level: 0 } }

pub fn Pond.follow(edit self, well: Well, rate: F32) {
  @radius = mix(@radius, radius_of(well.kind), rate)
  @level = mix(@level, F32(well.water) / F32(well.kind.capacity), rate)
  @buried = mix(@buried, if well.is_open { 0 } else { 1 }, rate)
  @stones = mix(@stones, if well.kind is :spring | :dug { 1 } else { 0 }, rate)
}

// How far out a point is, where 1 is the basin's uneven edge.
fn Pond.outward(self, at: Vec2) -> F32 {
  flat = (at - @at).over(vec2(1, slant)) / @radius
  flat.length() + (noise(flat * 1.3 + @at) - 0.5) * 0.42 * (1 - @stones * 0.6)
}

fn Pond.shore(self) -> F32 { max(@level, 0).sqrt() * 0.94 }

// This is 0 on dry land, and 1 where the water is deep.
pub fn depth_at(ponds: [Pond], at: Vec2) -> F32 {
  pond = ponds.first_where(near => (near.at - at).length() < near.radius * 1.2) else return 0
  smoothstep(0, 0.3, pond.shore() - pond.outward(at))
}

pub fn Pond.quad(self, radii: F32) -> Quad {
  Quad.rectangle(@at, vec2(2, 2 * slant) * (@radius * radii), 0)
}

// Water keeps the grass green for some way around, even in a drought.
pub fn Pond.moisture_at(self, at: Vec2) -> F32 {
  smoothstep(3, 0.8, (at - @at).over(vec2(1, slant)).length() / @radius) * @shore()
}

pub fn Pond.color_at(self, at: Vec2, season: Season, pixel: F32) -> Rgba {
  outward = @outward(at)
  edge = pixel * 1.3 / @radius
  water = coverage(outward - @shore(), edge) * smoothstep(0.005, 0.03, @level)
  color = @bed_color(at, outward).mix(@water_color(at, outward, season), water)
  basin = color.mix(@mound_color(at, outward), @buried).with_alpha(smoothstep(1.28, 1.02, outward))
  stone = @stone_at(at, pixel)
  basin.mix(stone.rgb().opaque(), stone.a)
}

// The mud is dark where the water has just left it, and pale and cracked beyond that.
fn Pond.bed_color(self, at: Vec2, outward: F32) -> Rgb {
  damp = smoothstep(0.3, 0.08, outward - @shore()) * smoothstep(0, 0.04, @level)
  crack =
    smoothstep(0.16, 0.04, cracks(at.over(vec2(1, slant)) * 0.085)) * smoothstep(1.05, 0.8, outward)
  bank = smoothstep(0.72, 1.02, outward)
  dry = srgb(0xe0c79c).mix(srgb(0xa07648), bank).mix(srgb(0x7d5a3a), crack * 0.75)
  dry.mix(srgb(0x6b4e33), damp * 0.9)
}

fn Pond.water_color(self, at: Vec2, outward: F32, season: Season) -> Rgb {
  depth = @shore() - outward
  sky = smoothstep(0.3, -0.7, (at.y - @at.y) / @radius)
  ripple =
    noise(vec2(at.x * 0.09 + season.time * 0.35, at.y * 0.55 + sin(at.x * 0.1 + season.time)))
  lapping = smoothstep(0.035, 0, abs(depth - 0.07 - sin(season.time * 1.3 + @at.x) * 0.02))
  color =
    srgb(0x5fb3ae).mix(srgb(0x1f6f96), smoothstep(0, 0.55, depth)).mix(srgb(0x9fd6e2), sky * 0.35)
  color.mix(srgb(0xe4f6f2), smoothstep(0.76, 0.86, ripple) * 0.55 + lapping * 0.3)
}

// The sand is heaped up, and lit from the left.
fn Pond.mound_color(self, at: Vec2, outward: F32) -> Rgb {
  slope = (at - @at).dot(vec2(0.7, 1)) / @radius
  srgb(0xe0b97c) * (1 - slope * 0.35 + sin(outward * 17) * 0.05)
}

const stone_count = 17

// Only the stone that's nearest around the ring can cover this point.
fn Pond.stone_at(self, at: Vec2, pixel: F32) -> Rgba {
  flat = (at - @at).over(vec2(1, slant))
  nearest = round(flat.y.atan2(flat.x + 0.001) / tau * stone_count)
  outward = direction(nearest / stone_count * tau)
  size = (2.6 + noise(outward * 9 + @at) * 3) * @stones
  offset = at - @at - outward * vec2(1, slant) * (@radius * 1.08)
  color = srgb(0xc9b8a4).mix(srgb(0x6a5850), smoothstep(-3, 4, offset.y + offset.x * 0.4))
  color.with_alpha(coverage((offset * vec2(0.85, 1.15)).length() - size, pixel) * @stones)
}
