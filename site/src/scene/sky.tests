// The most that the air hides of any point on a line across the plain.
fn thickest_air(season: Season) -> Rgba {
  samples = List.filled_by(4000, k => air_at(vec2(F32(k) * 0.4 - 800, F32(k % 400)), season, 1))
  samples.max_by(air => air.a) else panic("there are samples")
}

test "the air is clear in fair weather, blue with rain, and yellow with dust" {
  expect thickest_air(Season { green: 0.7 }).a == 0

  rain = thickest_air(Season { green: 1, rain: 1 })
  expect rain.a > 0.2 and rain.b > rain.r

  dust = thickest_air(Season { green: 0, parched: 1 })
  expect dust.a > 0.2 and dust.r > dust.b
}
