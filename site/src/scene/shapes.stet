// Distances to simple outlines, which are negative inside them, and patterns for shaders.
import shading { Vec2, floor, noise, random, saturate, smoothstep, mix, vec2 }

pub fn ellipse(at: Vec2, center: Vec2, radii: Vec2) -> F32 {
  ((at - center).over(radii).length() - 1) * min(radii.x, radii.y)
}

// A line with round ends, whose radius changes evenly along it.
pub fn limb(at: Vec2, from: Vec2, to: Vec2, from_radius: F32, to_radius: F32) -> F32 {
  along = saturate((at - from).dot(to - from) / max((to - from).length_squared(), 0.0001))
  (at - from.mix(to, along)).length() - mix(from_radius, to_radius, along)
}

// Joins two outlines, and rounds the crease between them over this width.
pub fn blend(a: F32, b: F32, width: F32) -> F32 {
  overlap = max(width - (a - b).abs(), 0) / width
  min(a, b) - overlap * overlap * width / 4
}

// How much of a pixel of this size is inside an outline.
pub fn coverage(distance: F32, pixel: F32) -> F32 {
  smoothstep(pixel * 0.7, pixel * -0.7, distance)
}

// Noise at three scales, from 0 to 1. Each is turned, which hides the noise's grid.
pub fn patches(at: Vec2) -> F32 {
  noise(at) * 0.55
    + noise(at.rotate(vec2(1.7, 1.4))) * 0.3
    + noise(at.rotate(vec2(2.2, -4.7))) * 0.15
}

// Each cell of a grid has two random numbers from 0 to 1, and `which` is 0 or 1.
pub fn cell_random(cell: Vec2, which: Int) -> F32 {
  random((cell.x * 2 + cell.y * 1994).to_int_clamped(-9_999_999, 9_999_999) +% which)
}

// The distance to the nearest crack in dried mud, whose plates are about 1 across.
pub fn cracks(at: Vec2) -> F32 {
  var nearest: F32 = 9, second: F32 = 9
  for k in 0..9 {
    cell = at.map(floor) + vec2(F32(k % 3 - 1), F32(k / 3 - 1))
    jitter = vec2(cell_random(cell, 0), cell_random(cell, 1)) * 0.75
    distance = (cell + jitter + vec2(0.12, 0.12) - at).length()
    second = min(second, max(nearest, distance))
    nearest = min(nearest, distance)
  }

  second - nearest
}
