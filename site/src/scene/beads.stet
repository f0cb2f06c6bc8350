// The string of beads that floats over each elephant, with its oldest memory at the top.
import shading { Vec2, mix, sin, smoothstep, srgb, vec2 }
import ../rules/elephant { Elephant }
import ../rules/herd { Herd }
import ../rules/land { Land }
import ../rules/memory { Memory }
import ./hide
import ./ink { Ink }
import ./palette
import ./walker { Walker }

const spacing: F32 = 5.4
const thread = srgb(0x2b2024)

// Where bead `k` of `count` hangs. The string streams out behind a walking elephant.
pub fn place(walker: Walker, k: Size, count: Size, time: F32) -> Vec2 {
  up = F32(count - k)
  sway = sin(time * 1.7 + F32(walker.id % 64) - up * 0.6) * up * 0.45
  trailing = up * up * walker.facing * (0.08 + walker.gait * 0.32)
  hide.withers(walker) + vec2(sway - trailing, -2 - up * spacing + trailing.abs() * 0.35)
}

// The memory of a drought is larger than the rest, since it's the one to look for.
pub fn radius_of(memory: Memory) -> F32 {
  if memory.is_of_drought() { 3.5 } else { 2.4 }
}

pub fn add_string(
  edit inks: List<Ink>,
  herd: Herd,
  elephant: Elephant,
  walker: Walker,
  land: Land,
  time: F32,
) {
  count = elephant.beads.size
  var below = hide.withers(walker)
  for k in reverse 0..count {
    above = place(walker, k, count, time)
    inks.push(ink.line(below, above, 0.4, thread, 0.8))
    below = above
  }

  for k, memory in reverse elephant.beads {
    (home, color) = (place(walker, k, count, time), palette.of_dryness(memory.dryness))
    risen = if k == count - 1 { how_far_risen(walker) } else { 1 }
    at = land.places[memory.place].mix(home, risen) - vec2(0, risen * (1 - risen) * 90)
    is_followed = herd.family.is_following(elephant.id, memory)
    if is_followed {
      inks.push(ink.spot(:glow, at, 15 + sin(time * 4) * 2, color.mix(srgb(0xfff3d0), 0.5)))
    }

    inks.push(
      ink.spot(
        :glass,
        at,
        (if is_followed { 4.8 } else { radius_of(memory) }) * mix(0.4, 1, risen),
        color,
      )
    )
  }
}

// A new bead rises out of the water as its owner drinks. This goes from 0 to 1 as it does.
fn how_far_risen(walker: Walker) -> F32 {
  smoothstep(0, 55, walker.ticks_since_drink - F32(walker.id % 7 * 5))
}
