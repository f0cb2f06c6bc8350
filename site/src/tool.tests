import shading { vec2 }

test "a spring can be filled but not dug, until it has been filled" {
  var country = Country(1)
  spring = country.wells[0].place
  at = country.land.places[spring] + vec2(20, 10)
  expect Tool.fill.site_near(country, at) == spring and Tool.dig.site_near(country, at) is none

  country.wells[0].fill_in()
  expect Tool.fill.site_near(country, at) is none and Tool.dig.site_near(country, at) == spring
}

test "a tap far off the plain does nothing" {
  expect each(Tool.all).site_near(Country(1), vec2(1000, 0)) is none
}
