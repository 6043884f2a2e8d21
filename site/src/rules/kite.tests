test "the kite crosses the middle twice in each figure eight" {
  bearings = [0.0, 0.25, 0.5, 0.75, 1.0].map(eights => Int(Kite.after(eights).bearing))
  expect bearings == [0, 700, 0, -700, 0]
}

test "it goes out low and comes back high on both sides, which makes an eight" {
  lifts = [0.125, 0.375, 0.625, 0.875].map(eights => Kite.after(eights).lift.round_to(6))
  expect lifts == [-1.0, 1.0, -1.0, 1.0]
}

test "at the side it pulls about half as hard as in the middle" {
  expect share_of_full(Kite.after(0.0).pull(:taut)) == 1.0
  expect share_of_full(Kite.after(0.75).pull(:taut)) == 0.51
}
