// A year's color, for markup.
import ../rules/climate { Dryness }
import ../scene/palette

// Red, green and blue, from 0 to 255.
pub fn channels(dryness: Dryness) -> (Int, Int, Int) {
  color = palette.of_dryness(dryness).to_srgb() * 255
  (color.r.to_int_clamped(0, 255), color.g.to_int_clamped(0, 255), color.b.to_int_clamped(0, 255))
}

pub view Bead(dryness: Dryness, ...span) {
  (r, g, b) = channels(dryness)
  <span class="bead" style.background-color="rgb({r} {g} {b})" ...></span>
}
