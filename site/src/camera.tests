import ./rules/country { Country }
import ./tool { Tool }

pub fn camera_of(width: F64, height: F64) -> Camera {
  var camera = Camera()
  camera.resize(width, height)
  camera
}

test "zoomed out, the whole plain shows in the middle of a window of any shape" {
  view = camera_of(each(900.0, 3000.0), 800.0).view()
  expect view.size.x >= 1779 and view.size.y >= 929
  expect (view.top_left + view.size / 2).length() < 0.01
}

test "zooming keeps the point under the pointer where it is" {
  var camera = camera_of(1780.0, 930.0)
  expect (camera.point_under(400.0, 300.0) - vec2(-490, -165)).length() < 0.01

  camera.follow(Motion { x: 400.0, y: 300.0, scale: 3.0 })
  (x, y) = camera.pixel_of(vec2(-490, -165))
  expect (x - 400.0).abs() < 0.1 and (y - 300.0).abs() < 0.1
  expect camera.view().size.x.is_near(1780.0 / 3, 0.1)
}

test "a window with margins zooms about the pointer too, and back out to the whole plain" {
  (width, height) = each((900.0, 800.0), (3000.0, 800.0))
  var camera = camera_of(width, height)
  (x, y) = camera.pixel_of(vec2(-490, -165))
  camera.follow(Motion { x, y, scale: 3.0 })
  expect (camera.point_under(x, y) - vec2(-490, -165)).length() < 0.01

  camera.follow(Motion { x, y, scale: 0.0 })
  expect camera.view() == camera_of(width, height).view()
}

test "approaching a point closes in on it" {
  var camera = camera_of(1200.0, 700.0)
  for _ in 0..400 { camera.approach(vec2(300, -150), 0.05) }
  expect (camera.point_under(600.0, 350.0) - vec2(300, -150)).length() < 1
  expect camera.zoom.scale > 2.5
}

// Zooms all the way in, and pans as far toward a point as the camera will go.
fn aim(edit camera: Camera, point: Vec2) {
  camera.follow(Motion { x: 0.0, y: 0.0, scale: closest })
  (x, y) = camera.pixel_of(point)
  camera.follow(Motion { x, y, dx: camera.width / 2.0 - x, dy: camera.height / 2.0 - y })
}

// A keyboard can only use a tool in the middle of the view.
test "in a narrow window, each spring can be brought to the middle and filled" {
  country = Country(377)
  spring = country.wells[each(0..4)].place
  var camera = camera_of(600.0, 850.0)
  aim(edit camera, country.land.places[spring])
  expect Tool.fill.site_near(country, camera.middle()) == spring
}

type Pixels = Int where 200 <= it <= 4000

test "in a window of any shape, any place can be brought to the middle" (
  width: Pixels,
  height: Pixels,
  seed: u8,
) {
  for place in Country(seed).land.places {
    var camera = camera_of(F64(width), F64(height))
    aim(edit camera, place)
    expect (camera.middle() - place).length() < 5
  }
}
