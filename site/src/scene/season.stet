// How the weather looks. The rules change all at once at each new year, and this follows smoothly.
import shading { mix, smoothstep }
import ../rules/savanna { Savanna, rainy_months, ticks_per_month, ticks_per_year }

// `time` is in seconds, for things that ripple and sway. The others run from 0 to 1.
pub data Season { time: F32 = 0, green: F32, parched: F32 = 0, rain: F32 = 0 }

pub fn Season.new() -> Season { Season { green: 0.6 } }

// Grass springs up in the rains, and yellows a little toward the end of even a good year.
pub fn Season.step(edit self, savanna: Savanna) {
  dryness = F32(savanna.today().dryness)
  @green = mix(@green, smoothstep(85, 0, dryness) * (0.82 + rains(savanna) * 0.35), 0.004)
  @parched = mix(@parched, smoothstep(50, 88, dryness), 0.004)
}

// Clouds gather in real time, so that the sky doesn't flicker when the years fly by.
pub fn Season.animate(edit self, savanna: Savanna, seconds: F32) {
  @rain =
    mix(@rain, rains(savanna) * smoothstep(75, 10, F32(savanna.today().dryness)), seconds * 0.9)

  // An F32 would soon be too coarse to animate by, so the clock goes round once an hour.
  @time = (@time + seconds).floor_mod(3600)
}

// This is 1 at the height of the rainy season, and 0 outside it.
fn rains(savanna: Savanna) -> F32 {
  month = F32(savanna.tick % ticks_per_year) / ticks_per_month
  smoothstep(0, 1, month) * smoothstep(rainy_months, rainy_months - 1.5, month)
}
