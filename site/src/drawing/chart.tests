import ../rules/courses { Course }

// A canvas with no size isn't painted.
test "on a chart of any size, an island has a size" (course: Course, width: u16, height: u16) {
  scale = pixels_per_meter(F64(width) + 1.0, F64(height) + 1.0, course.bay())
  expect scale.x > 0.0 and scale.y > 0.0
}
