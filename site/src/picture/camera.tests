test "the place under a point of the picture is the place that was drawn there" {
  camera = Camera(yaw: each(0.0, 0.45, 2.0, -3.0), pitch: each(0.72, 1.3))
  found = camera.place_under(camera.project(spot(3.0, 17.5, 2.0)), 2.0)
  expect (found - point(3.0, 17.5)).length() < 0.0001
}

test "the usual view sees the south and east faces, but not the north" {
  expect Camera().sees(spot(0.0, 1.0, 0.0)) and Camera().sees(spot(1.0, 0.0, 0.0))
  expect not Camera().sees(spot(0.0, -1.0, 0.0))
}
