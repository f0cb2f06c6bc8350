// Words that lie over the plain and move with it, and the mark in the middle of the view.
import shading { Vec2, vec2 }
import ../state
import ../story/names
import ./swatch { Bead }
import ./tags { Tag }

data WellLabel { key place: Size, name: Text, at: Vec2 }

live wells = {
  country = state.game.world.savanna.country
  country.wells.map(well => WellLabel {
    place: well.place,
    name: names.of_well(country, well.place),
    at: country.land.places[well.place] + vec2(0, 36),
  })
}

pub view Labels() {
  live families =
    tags.of_families(state.game.world, state.camera, @wells.map(well => (well.name, well.at)))

  <div class="labels">
    for well in @wells { <Label at={well.at} class="well">{well.name}</Label> }
    for tag in @families { <FamilyName tag={tag}/> }
    if state.is_middle_marked { <div class="middle"></div> }
  </div>
}

view Label(at: Vec2, children: view(), ...span) {
  (x, y) = state.camera.pixel_of(at)
  <span style.translate="{x.round()}px {y.round()}px" ...>children()</span>
}

view FamilyName(tag: Tag) {
  plot = tag.plot

  <span
    class="family"
    style.translate="{plot.x}px {plot.y}px"
    style.width="{plot.width}px"
    style.height="{plot.height}px"
  >
    if tag.has_red_bead {
      <Bead dryness={90} role="img" aria-label="Remembers a drought"/>
    }
    {tag.name}
  </span>
}
