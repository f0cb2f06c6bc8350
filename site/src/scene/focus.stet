// Marks that answer the viewer: where a tool can be used, and what the chosen elephant remembers.
import shading { Rgb, Vec2, srgb, vec2 }
import ../tool { Tool }
import ../world { World }
import ./beads
import ./ink { Ink }
import ./palette

// `pointer` is on the plain, and `chosen` is an elephant's id.
pub data Focus { tool: Tool = :look, pointer: Vec2? = none, chosen: Int? = none }

const chalk = srgb(0xfff8e6)

pub fn Focus.add_sites(self, edit inks: List<Ink>, world: World) {
  country = world.savanna.country
  aimed_at = if @pointer is some(at) { @tool.site_near(country, at) } else { none }
  for place in @tool.sites(country) {
    at = country.land.places[place]
    if place == aimed_at {
      inks.push(ink.spot(:glow, at, 60, chalk, 0.5))
      inks.push(ink.spot(:ring, at, 52, chalk))
    } else {
      inks.push(
        ink.spot(:ring, at, if country.well_at(place) is none { 14 } else { 52 }, chalk, 0.6)
      )
    }
  }
}

// Rings the chosen elephant, and the one that a tap would choose.
pub fn Focus.add_rings(self, edit inks: List<Ink>, world: World) {
  hovered = if @tool == :look and @pointer is some(at) { world.cast.near(at) } else { none }
  for id, walker in world.cast.walkers {
    if id != @chosen and id != hovered { continue }
    inks.push(
      ink.spot(:ring, walker.at, 26 * walker.size(), chalk, if id == @chosen { 1 } else { 0.5 })
    )
  }
}

// Ties each of the chosen elephant's beads to the well that it's a memory of.
pub fn Focus.add_threads(self, edit inks: List<Ink>, world: World) {
  (_, elephant) = world.savanna.find(@chosen else return) else return
  for k, memory in elephant.beads {
    bead = beads.place(world.cast.walkers[elephant.id], k, elephant.beads.size, world.season.time)
    well = world.savanna.country.land.places[memory.place]
    color = palette.of_dryness(memory.dryness)
    add_arc(edit inks, bead, well, 0.12 + F32(k) * 0.035, color)
    inks.push(ink.spot(:glass, well, 4, color))
  }
}

const arc_pieces = 24

// Each arc rises by a different share of its length, so that two to the same well can be told
// apart.
fn add_arc(edit inks: List<Ink>, from: Vec2, to: Vec2, rise: F32, color: Rgb) {
  points = List.filled_by(arc_pieces + 1, k => {
    along = F32(k) / arc_pieces
    from.mix(to, along) - vec2(0, along * (1 - along) * 4 * rise * (to - from).length())
  })

  for k in 1..points.size { inks.push(ink.line(points[k - 1], points[k], 0.9, color, 1)) }
}
