test "after a tug, the water is drawn near the rim at the bather's end" {
  var bath = Bath()
  expect water_height(bath, 0.0) == 0.76
  bath.tug(1_000_000)
  for _ in 0..21 { bath.rock() }

  expect water_height(bath, -half_length).is_near(0.97, 0.01)
  expect water_height(bath, half_length).is_near(0.55, 0.01)
}
