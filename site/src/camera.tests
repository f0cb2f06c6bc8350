fn camera_of(width: F64, height: F64) -> Camera {
  var camera = Camera()
  camera.resize(width, height)
  camera
}

test "zoomed out, the whole plain shows in the middle of a window of any shape" {
  view = camera_of(each(900.0, 3000.0), 800.0).view()
  expect view.size.x >= 1779 and view.size.y >= 929
  expect (view.top_left + view.size / 2).length() < 0.01
}

test "zooming keeps the point under the pointer where it is" {
  var camera = camera_of(1780.0, 930.0)
  expect (camera.point_under(400.0, 300.0) - vec2(-490, -165)).length() < 0.01

  camera.follow(Motion { x: 400.0, y: 300.0, scale: 3.0 })
  (x, y) = camera.pixel_of(vec2(-490, -165))
  expect (x - 400.0).abs() < 0.1 and (y - 300.0).abs() < 0.1
  expect camera.view().size.x.is_near(1780.0 / 3, 0.1)
}

test "approaching a point closes in on it" {
  var camera = camera_of(1200.0, 700.0)
  for _ in 0..400 { camera.approach(vec2(300, -150), 0.05) }
  expect (camera.point_under(600.0, 350.0) - vec2(300, -150)).length() < 1
  expect camera.zoom.scale > 2.5
}
