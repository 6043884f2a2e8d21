test "the tub is in the middle, and what's twice as far away is half the size" {
  camera = Camera.following(vec2(4.0, 30.0), 1280.0, 800.0)
  expect (camera.see(vec2(4.0, 30.0)) - vec2(640.0, 616.0)).length() < 0.001
  expect (camera.see(vec2(6.0, 30.0), up: 1.0) - vec2(740.0, 566.0)).length() < 0.001
  expect (camera.see(vec2(6.0, 45.0)) - vec2(690.0, 432.0)).length() < 0.001
}

test "what's behind the camera is out of the picture" {
  (width, height) = each((1280.0, 800.0), (390.0, 800.0))
  camera = Camera.following(vec2(0.0, 30.0), width, height)
  expect camera.see(vec2(0.0, each(15.0, 0.0)), up: 1.0).y > height
}

test "in a picture of any size, everything has a size and a place" (
  width: u16,
  height: u16,
  across: i16,
  along: i16,
) {
  camera = Camera.following(vec2(0.0, 30.0), F64(width) + 1.0, F64(height) + 1.0)
  place = vec2(F64(across), F64(along))
  expect camera.zoom > 0.0 and camera.scale_at(place) > 0.0
  expect camera.see(place).length().is_finite()
}
