// How the weather looks. The rules change all at once at each new year, and this follows smoothly.
import shading { mix, smoothstep }
import ../rules/savanna { Savanna, rainy_months, ticks_per_month, ticks_per_year }

// `time` is in seconds, for things that ripple and sway. The others run from 0 to 1.
pub data Season { time: F32 = 0, green: F32, parched: F32 = 0, rain: F32 = 0 }

pub fn Season.new() -> Season { Season { green: 0.6 } }

// Grass springs up in the rains, and yellows a little toward the end of even a good year.
pub fn Season.follow(edit self, savanna: Savanna) {
  dryness = F32(savanna.today().dryness)
  month = F32(savanna.tick % ticks_per_year) / ticks_per_month
  rains = smoothstep(0, 1, month) * smoothstep(rainy_months, rainy_months - 1.5, month)
  wetness = smoothstep(85, 0, dryness)
  @green = mix(@green, wetness * (0.82 + rains * 0.35), 0.004)
  @parched = mix(@parched, smoothstep(50, 88, dryness), 0.004)
  @rain = mix(@rain, rains * smoothstep(70, 10, dryness), 0.03)
}
