// The color of a year, from the blue of floods to the red of drought. Beads and the chart of the
// rain both use it, so that one can be matched against the other by eye.
import shading { Rgb, saturate, srgb }
import ../rules/climate { Dryness }

const stops: [(Int, u32); 6] = [
  (0, 0x2b50d8),
  (20, 0x2fa8f0),
  (38, 0xc4f2ee),
  (55, 0xffd84d),
  (75, 0xff5a22),
  (100, 0xd10a3c),
]

pub fn of_dryness(dryness: Dryness) -> Rgb {
  var color = srgb(stops[0].1)
  for k in 1..stops.size {
    (from, (to, hex)) = (stops[k - 1].0, stops[k])
    color = color.mix(srgb(hex), saturate(F32(dryness - from) / F32(to - from)))
  }

  color
}
