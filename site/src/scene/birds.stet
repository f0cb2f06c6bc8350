// Egrets wheel over full wells, and vultures over a family that's dying of thirst.
import shading { Rgb, Vec2, direction, sin, smoothstep, srgb, vec2 }
import ../rules/herd { Herd }
import ./ink { Ink }
import ./pond { Pond }

// Only one well in three has egrets, or the sky would be full of them.
pub fn add_egrets(edit inks: List<Ink>, ponds: [Pond], time: F32) {
  for k in 0..ponds.size by 3 {
    alpha = smoothstep(0.3, 0.6, ponds[k].level)
    add_flock(edit inks, ponds[k].at, time + F32(k) * 9, 1, srgb(0xfffdf4), alpha)
  }
}

pub fn add_vultures(edit inks: List<Ink>, herd: Herd, over: Vec2, year: Int, time: F32) {
  worst = herd.family.members.map(member => F32(member.thirst) / F32(member.endurance(year))).max()
  alpha = smoothstep(0.6, 0.8, worst else 0)
  add_flock(edit inks, over - vec2(0, 25), time * 0.7, 1.7, srgb(0x2a1f1f), alpha)
}

fn add_flock(edit inks: List<Ink>, over: Vec2, time: F32, size: F32, color: Rgb, alpha: F32) {
  if alpha == 0 { return }
  for k in 0..3 {
    phase = F32(k) * 1.3
    body =
      over + direction(time * 0.55 + phase) * vec2(52 + phase * 7, 22) - vec2(0, 38 + phase * 3)
    flap = sin(time * 7 / size + phase * 3)
    for side in [vec2(-1, 1), vec2(1, 1)] {
      wrist = body + vec2(2.6, -1.2 - flap) * side * size
      tip = body + vec2(5.6, -0.4 - flap * 2.6) * side * size
      inks.push(ink.line(body, wrist, 0.8 * size, color, alpha))
      inks.push(ink.line(wrist, tip, 0.5 * size, color, alpha))
    }
  }
}
