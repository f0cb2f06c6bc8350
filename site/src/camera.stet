// Which part of the plain the canvas shows.
import shading { Camera2d, Vec2, vec2 }
import extra/gestures { Motion }
import extra/zoomable/zoom { Extent, Zoom }

// The plain with a margin round it, all of which shows when the camera is zoomed out.
const picture = vec2(1780, 930)

// This is close enough for the middle of the view to reach the rim of the plain.
pub const closest = 8.0

// `width` and `height` are the canvas's, in CSS pixels.
pub type Camera {
  pub readonly zoom: Zoom = Zoom(),
  pub readonly width: F64 = 1.0,
  pub readonly height: F64 = 1.0,
}

pub fn Camera.new() -> Camera { Camera {} }

// A tall screen starts closer in, since the whole plain would be too small to see.
pub fn Camera.resize(edit self, width: F64, height: F64) {
  if @width == 1.0 and height > width { @zoom = Zoom(scale: 2.8) }
  (@width, @height) = (max(width, 1.0), max(height, 1.0))
}

// Pixels for each unit of the plain, when zoomed out.
fn Camera.fit(self) -> F64 { min(@width / F64(picture.x), @height / F64(picture.y)) }

// The keyboard uses a tool in the middle of the view, so how far that can go mustn't depend on the
// window's shape. The zoom's frame is therefore the part that the picture fills when zoomed out.
pub fn Camera.follow(edit self, motion: Motion) {
  (width, height) = (F64(picture.x) * @fit(), F64(picture.y) * @fit())
  (x, y) = (motion.x - (@width - width) / 2.0, motion.y - (@height - height) / 2.0)
  @zoom.follow(Motion { ..motion, x, y }, Extent(width, width), Extent(height, height), closest)
}

const following_scale = 2.6

// Moves this share of the way toward a close view of a point.
pub fn Camera.approach(edit self, point: Vec2, share: F64) {
  (x, y) = @pixel_of(point)
  (middle_x, middle_y) = (@width / 2.0, @height / 2.0)
  scale = 1.0 + max(following_scale / @zoom.scale - 1.0, 0.0) * share * 0.4
  (dx, dy) = ((middle_x - x) * share, (middle_y - y) * share)
  @follow(Motion { x: middle_x, y: middle_y, dx, dy, scale })
}

pub fn Camera.view(self) -> Camera2d {
  size = vec2(F32(@width), F32(@height)) / F32(@fit() * @zoom.scale)
  middle = vec2(F32(@zoom.x - 0.5), F32(@zoom.y - 0.5)) * picture
  Camera2d { top_left: middle - size / 2, size }
}

// The point of the plain that's under a pixel of the canvas.
pub fn Camera.point_under(self, x: F64, y: F64) -> Vec2 {
  @view().top_left + vec2(F32(x / @width), F32(y / @height)) * @view().size
}

pub fn Camera.middle(self) -> Vec2 { @point_under(@width / 2.0, @height / 2.0) }

pub fn Camera.pixel_of(self, point: Vec2) -> (F64, F64) {
  share = (point - @view().top_left).over(@view().size)
  (F64(share.x) * @width, F64(share.y) * @height)
}
