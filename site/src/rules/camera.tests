test "up in space is up on the screen, and a pixel leads back to its point" {
  camera = Camera.showing(Region.around(Vector { x: 10.0 }, 37.0), 800.0, 466.0)
  point = Vector { x: 20.0, y: 5.0 }
  expect (camera.pixel_of(point) - Vector { x: 440.0, y: 188.0 }).length() < 1e-9
  expect (camera.point_at(camera.pixel_of(point)) - point).length() < 1e-9
}
