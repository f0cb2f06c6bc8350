// Roads are drawn as wear on a texture of their own, which the ground then reads. That way they
// merge where they meet, and the grass can eat into them in patches.
import shading { Quad, Vec2, smoothstep }
import ../rules/country { Country }
import ../rules/trails { fully_worn, stretches_per_road }
import ./shapes { limb }

const half_width: F32 = 9

// `wear` runs from 0 to 1.
pub data Stretch { from: Vec2, to: Vec2, wear: F32 }

pub fn stretches(country: Country) -> List<Stretch> {
  var worn = List<Stretch>()
  for index, wear in country.trails.wear {
    if wear == 0 { continue }
    road = country.land.roads[index / stretches_per_road]
    step = F32(index % stretches_per_road)
    worn.push(Stretch {
      from: country.land.point_on_road(road, step / stretches_per_road),
      to: country.land.point_on_road(road, (step + 1) / stretches_per_road),
      wear: F32(wear) / fully_worn,
    })
  }

  worn
}

pub fn Stretch.quad(self) -> Quad { Quad.stroke(@from, @to, half_width) }

pub fn Stretch.wear_at(self, at: Vec2) -> F32 {
  @wear.sqrt() * smoothstep(half_width * (0.55 + @wear * 0.45), 0, limb(at, @from, @to, 0, 0))
}
