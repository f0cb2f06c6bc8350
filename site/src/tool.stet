// What a tap on the plain does.
import shading { Vec2 }
import ./rules/country { Country }
import ./rules/tap { Act }

pub table Tool | act: Act? | label: Str | tip: Str {
  look         | none      | "Look"     | "Tap an elephant to see what it remembers"
  dig          | :dig      | "Dig"      | "Open a well that refills even in a drought"
  fill         | :fill     | "Fill"     | "Bury a well in sand"
}

// The places where a tool would change something. Digging also deepens a pan or a pool.
pub fn Tool.sites(self, country: Country) -> List<Size> {
  deep = country.wells.filter(well => not well.can_be_dug()).map(well => well.place)
  match self {
    :look => []
    :dig => country.land.all_places().filter(place => not deep.has(place))
    :fill => country.wells.filter(well => well.is_open).map(well => well.place)
  }
}

const reach: F32 = 110

// The place that a tap here would change, if any.
pub fn Tool.site_near(self, country: Country, at: Vec2) -> Size? {
  place = country.land.nearest_place(at)
  is_near = (country.land.places[place] - at).length() <= reach
  if is_near and @sites(country).has(place) { place } else { none }
}
