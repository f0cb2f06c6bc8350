// The way that a leader has in mind, as a line of dots in the color of her memory.
import shading { Vec2, fract, smoothstep, srgb }
import ../rules/herd { Herd }
import ../rules/land { Land }
import ./ink { Ink }
import ./palette

const dot_spacing: F32 = 13

// The dots lie still on the ground. Each has its distance from the well.
pub fn dots(herd: Herd, land: Land, to: Size) -> List<(Vec2, F32)> {
  var legs = land.route(herd.place, to), found = List<(Vec2, F32)>()
  if herd.leg is some(leg) { legs.insert(0, leg) }
  for k, leg in legs {
    count = (F32(leg.length) / dot_spacing).to_int_clamped(1, 999)
    for step in 0..count {
      along = F32(leg.length * step) / F32(count)
      if k == 0 and along < herd.walked { continue }
      found.push(
        (land.point_on_leg(leg, along), F32(land.distances[leg.to][to] + leg.length) - along)
      )
    }
  }

  found
}

// The way to an old memory is drawn more boldly.
pub fn add_way(edit inks: List<Ink>, herd: Herd, land: Land, year: Int, time: F32) {
  memory = herd.family.following?.memory else return
  if herd.activity != :seeking { return }
  (color, is_bold) = (palette.of_dryness(memory.dryness), memory.is_old(year))
  for (at, distance) in dots(herd, land, memory.place) {
    // A pulse runs along the dots toward the well.
    pulse = smoothstep(0.3, 0, fract(distance / 160 + time * 0.6))
    if is_bold {
      inks.push(ink.spot(:glow, at, 15 + pulse * 5, srgb(0xfff0c0), 0.55))
    }

    inks.push(ink.spot(:glass, at, (if is_bold { 2.3 } else { 1.4 }) + pulse * 0.9, color))
  }

  ripple = fract(time * 0.6)
  inks.push(ink.spot(:ring, land.places[memory.place], 48 + ripple * 26, color, 1 - ripple))
}
