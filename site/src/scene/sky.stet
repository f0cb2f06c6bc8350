// What's between the viewer and the ground: the shadows of clouds, rain, and blowing dust.
import shading { Rgb, Rgba, Vec2, floor, fract, noise, rgb, smoothstep, srgb, vec2, white }
import ./season { Season }
import ./shapes { cell_random, coverage, patches }

// How much of each color reaches the ground. `uv` is the place in the window, whose edges are
// dimmed.
pub fn light_at(at: Vec2, uv: Vec2, season: Season) -> Rgb {
  cloudiness = season.green * 0.12 + season.rain * 0.2 - season.parched * 0.3
  shade = smoothstep(0.6, 0.78, cloud_at(at, season.time) + cloudiness)
  sun = white.mix(rgb(1, 0.93, 0.84), season.parched)
  vignette = smoothstep(0.3, 0.85, (uv - vec2(0.5, 0.5)).length())
  sun.mix(rgb(0.56, 0.64, 0.76), shade * 0.8).mix(rgb(0.5, 0.36, 0.34), vignette * 0.7)
}

fn cloud_at(at: Vec2, time: F32) -> F32 {
  patches(vec2(at.x - time * 22, at.y * 1.6 + time * 5) * 0.0024)
}

// Rain falls in showers, under the thickest clouds.
pub fn air_at(at: Vec2, season: Season, pixel: F32) -> Rgba {
  shower = smoothstep(0.58, 0.8, cloud_at(at, season.time) + season.rain * 0.3) * season.rain
  rain = raindrop_at(at, season.time, pixel) * smoothstep(0, 0.4, shower)
  gust = noise(vec2(at.x * 0.003 - season.time * 0.32, at.y * 0.008))
  wisps = patches(vec2(at.x * 0.007 - season.time * 1.1, at.y * 0.05 + gust * 3))
  dust = smoothstep(0.25, 0.7, gust * wisps) * season.parched
  srgb(0xf6dcae)
    .mix(srgb(0xe2f1fa), smoothstep(0, 0.02, rain))
    .with_alpha(max(dust * 0.5, rain * 0.55))
}

// The sky is cut into slanting columns, and drops fall down each from a different height.
fn raindrop_at(at: Vec2, time: F32, pixel: F32) -> F32 {
  across = (at.x - at.y * 0.22) / 9
  fall = fract(at.y / 130 - time * 2.6 + cell_random(vec2(floor(across), 0), 0))
  coverage((fract(across) - 0.5).abs() * 9 - 0.35, pixel) * smoothstep(0.84, 1, fall)
}
