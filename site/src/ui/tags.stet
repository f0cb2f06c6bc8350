// Where each family's name goes on the screen, so that it lies over no other name.
import shading { Vec2, vec2 }
import ../camera { Camera }
import ../rules/herd { Herd }
import ../scene/cast { Cast }
import ../story/names
import ../world { World }

// This is in pixels. `x` is its middle and `y` is its top.
pub data Plot { x: F64, y: F64, width: F64, height: F64 }

const gap = 1.0

fn Plot.overlaps(self, other: Plot) -> Bool {
  (@x - other.x).abs() * 2.0 < @width + other.width
    and @y < other.y + other.height
    and other.y < @y + @height
}

// Moves it down until it's clear of all of these. Moving it up would hide the family.
fn Plot.clear_of(self, taken: [Plot]) -> Plot {
  var moved = self
  while taken.first_where(other => moved.overlaps(other)) is some(in_the_way) {
    moved.y = in_the_way.y + in_the_way.height + gap
  }

  moved
}

// While its middle is in view, the sides of the view don't cut it off.
fn Plot.within(self, view_width: F64) -> Plot {
  if @x < 0.0 or @x > view_width { return self }
  Plot { ..self, x: min(max(@x, @width / 2.0), view_width - @width / 2.0) }
}

pub data Tag { key herd: Int, name: Text, has_red_bead: Bool, plot: Plot }

// A tag is drawn at just the size of its plot.
const tag_height = 17.0
const letter_width = 7.0
const padding = 12.0
const bead_width = 14.0

// `wells` has each well's name, and the top of it on the plain.
pub fn of_families(world: World, camera: Camera, wells: [(Text, Vec2)]) -> List<Tag> {
  var taken = wells.map(((name, at)) => {
    (x, y) = camera.pixel_of(at)
    Plot { x: x.round(), y: y.round(), width: F64(name.size) * letter_width, height: 13.0 }
  })

  var tags = List<Tag>()
  for herd in world.savanna.herds() {
    name = names.of_family_alone(herd.id)
    has_red_bead = herd.family.members.any(member => member.holds_drought_bead())
    width = F64(name.size) * letter_width + padding + if has_red_bead { bead_width } else { 0.0 }
    (x, y) = camera.pixel_of(below(herd, world.cast))
    plot = Plot { x: x.round(), y: y.round(), width, height: tag_height }.within(camera.width)
      .clear_of(taken)
    taken.push(plot)
    tags.push(Tag { herd: herd.id, name, has_red_bead, plot })
  }

  tags
}

// The name hangs below the family, where it hides neither them nor their beads.
fn below(herd: Herd, cast: Cast) -> Vec2 {
  middle = cast.middle_of(herd)
  var lowest = middle.y
  for member in herd.family.members { lowest = max(lowest, cast.walkers[member.id].at.y) }
  vec2(middle.x, lowest + 5)
}
