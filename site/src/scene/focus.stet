// Marks that answer the viewer: where a tool can be used, and where it's about to be.
import shading { Vec2, srgb }
import ../tool { Tool }
import ../world { World }
import ./ink { Ink }

// `pointer` is on the plain.
pub data Focus { tool: Tool = :look, pointer: Vec2? = none }

const chalk = srgb(0xfff8e6)

pub fn Focus.add_sites(self, edit inks: List<Ink>, world: World) {
  country = world.savanna.country
  aimed_at = if @pointer is some(at) { @tool.site_near(country, at) } else { none }
  for place in @tool.sites(country) {
    at = country.land.places[place]
    if place == aimed_at {
      inks.push(ink.spot(:glow, at, 60, chalk, 0.5))
      inks.push(ink.spot(:ring, at, 52, chalk))
    } else {
      inks.push(
        ink.spot(:ring, at, if country.find_well(place) is none { 14 } else { 52 }, chalk, 0.6)
      )
    }
  }
}
