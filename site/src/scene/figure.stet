// Everything that stands up from the ground. They're drawn together from back to front, so that an
// elephant can walk behind one tree and in front of another.
import shading { Quad, Rgba, Vec2 }
import ./flora { Prop }
import ./hide
import ./remains { Bones }
import ./season { Season }
import ./shadow { Shadow }
import ./walker { Walker }

pub type Figure = elephant(Walker) | prop(Prop) | bones(Bones)

pub fn Figure.foot(self) -> Vec2 {
  match self {
    :elephant(walker) => walker.at
    :prop(prop) => prop.at
    :bones(bones) => bones.at
  }
}

pub fn Figure.shadow(self, season: Season) -> Shadow {
  match self {
    :elephant(walker) => walker.shadow()
    :prop(prop) => prop.shadow(season)
    :bones(bones) => bones.shadow()
  }
}

pub fn Figure.quad(self) -> Quad {
  match self {
    :elephant(walker) => hide.quad(walker)
    :prop(prop) => prop.quad()
    :bones(bones) => bones.quad()
  }
}

pub fn Figure.color_at(self, at: Vec2, season: Season, pixel: F32) -> Rgba {
  match self {
    :elephant(walker) => hide.color_at(walker, at, season.time, pixel)
    :prop(prop) => prop.color_at(at, season, pixel)
    :bones(bones) => bones.color_at(at, pixel)
  }
}
