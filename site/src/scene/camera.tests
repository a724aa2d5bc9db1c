import ../geometry { level, rectangle }

const screen = point(1000.0, 800.0)

test "pointing at where something is drawn finds it" (x: i8, y: i8) {
  camera = Camera(seated, screen)
  at = point(F64(x), F64(y)) / 80.0
  found = camera.point_under(camera.pixel_of(lifted(at, 0.0))) else panic("it's below the horizon")
  expect (found - at).length() < 1e-9
}

test "from the player's seat, east is to the right and north is up" {
  camera = Camera(seated, screen)
  northeast = camera.pixel_of(lifted(point(0.7, 0.7), 0.0))
  expect northeast.x > 500.0 and northeast.y < 400.0
  expect camera.point_under(point(500.0, -9000.0)) is none
}

test "what's behind the camera is cut away" {
  camera = Camera(seated, screen)
  expect camera.pixels_of(level(rectangle(point(0.0, -50.0), 1.0, 1.0), 0.0)).is_empty()

  // The near end of a long road is below the picture, and isn't flipped to above it.
  road = camera.pixels_of(level(rectangle(point(0.0, -25.0), 1.0, 25.0), 0.0))
  expect road.size == 4 and road.all(pixel => pixel.y > 300.0)
}

test "nothing that's in the picture is skipped" (x: i8, y: i8) {
  camera = Camera(seated, screen)
  center = lifted(point(F64(x), F64(y)) / 50.0, 0.0)
  for edge in level(geometry.circle(center.xy(), 0.3), 0.0) {
    pixel = camera.pixel_of(edge)
    if 0.0 < pixel.x < screen.x and 0.0 < pixel.y < screen.y { expect camera.may_show(center, 0.3) }
  }

  expect not camera.may_show(lifted(point(3.0, 0.0), 0.0), 0.3)
}
