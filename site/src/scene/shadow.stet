// The soft patch of shade under anything that stands on the ground.
import shading { Quad, Rgba, Vec2, smoothstep, srgb }

pub data Shadow { at: Vec2, radii: Vec2, strength: F32 }

pub fn Shadow.quad(self) -> Quad { Quad.rectangle(@at, @radii * 2, 0) }

pub fn Shadow.color_at(self, at: Vec2) -> Rgba {
  srgb(0x2a1c26).with_alpha(smoothstep(1, 0.6, (at - @at).over(@radii).length()) * @strength)
}
