test "after a tug, the water is drawn near the rim at the bather's end" {
  var bath = Bath()
  expect water_height(bath, 0.0) == 0.76
  bath.tug(1_000_000)
  for _ in 0..21 { bath.rock() }

  expect water_height(bath, -half_length).is_near(0.97, 0.01)
  expect water_height(bath, half_length).is_near(0.55, 0.01)
}

test "the water is drawn lower by as much as has been spilled" {
  var bath = Bath()
  for _ in 0..40 {
    bath.tug(1_000_000)
    bath.rock()
    _ = bath.overflow()
  }

  expect bath.spilled > 100
  expect water_height(bath, 0.0).is_near(0.76 * F64(bath.remaining) / 500.0, 0.001)
}
