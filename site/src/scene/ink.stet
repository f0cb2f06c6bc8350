// Beads, threads and rings, which are all round-ended strokes drawn over the landscape.
import shading { Quad, Rgb, Rgba, Vec2, smoothstep, srgb, vec2, white }
import ./ground { slant }
import ./shapes { coverage, limb }

pub type Style = flat | glass | glow | ring

pub data Ink { style: Style, from: Vec2, to: Vec2, radius: F32, color: Rgb, alpha: F32 }

pub fn line(from: Vec2, to: Vec2, radius: F32, color: Rgb, alpha: F32) -> Ink {
  Ink { style: :flat, from, to, radius, color, alpha }
}

pub fn spot(style: Style, at: Vec2, radius: F32, color: Rgb, alpha: F32 = 1) -> Ink {
  Ink { style, from: at, to: at + vec2(0.01, 0), radius, color, alpha }
}

pub fn Ink.quad(self, pixel: F32) -> Quad { Quad.stroke(@from, @to, @radius + 2 + pixel) }

pub fn Ink.color_at(self, at: Vec2, pixel: F32) -> Rgba {
  outside = limb(at, @from, @to, @radius, @radius)
  match @style {
    :flat => @color.with_alpha(coverage(outside, pixel) * @alpha)
    :glass => @glass_color(at, outside, pixel).with_alpha(coverage(outside - 0.45, pixel) * @alpha)
    :glow => @color.with_alpha(smoothstep(0, -@radius, outside).powi(2) * @alpha)
    :ring => {
      from_rim = ((at - @from).over(vec2(1, slant)).length() - @radius).abs()
      @color.with_alpha(coverage(from_rim - 1.2, pixel * 1.3) * @alpha)
    }
  }
}

// A dark rim sets a bead off from any ground, and a glint makes it round.
fn Ink.glass_color(self, at: Vec2, outside: F32, pixel: F32) -> Rgb {
  offset = (at - @from) / @radius
  glint = smoothstep(0.42, 0.1, (offset + vec2(0.32, 0.38)).length())
  lit = (@color * (1 - smoothstep(0, 1.4, offset.x + offset.y) * 0.45)).mix(white, glint * 0.65)
  srgb(0x241c20).mix(lit, coverage(outside + 0.1, pixel))
}
