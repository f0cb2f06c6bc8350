// Words that lie over the plain and move with it, and the mark in the middle of the view.
import shading { Vec2, vec2 }
import ../state
import ../story/names

data WellLabel { key place: Size, name: Text, at: Vec2 }

live wells = {
  country = state.world.savanna.country
  country.wells.map(well => WellLabel {
    place: well.place,
    name: names.of_well(country, well.place),
    at: country.land.places[well.place] + vec2(0, 36),
  })
}

pub view Labels() {
  <div class="labels">
    for well in @wells { <Label at={well.at} class="well">{well.name}</Label> }
    if state.is_middle_marked { <div class="middle"></div> }
  </div>
}

view Label(at: Vec2, children: view(), ...span) {
  (x, y) = state.camera.pixel_of(at)
  <span style.translate="{x.round()}px {y.round()}px" ...>children()</span>
}
