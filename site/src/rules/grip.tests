test "the line stays taut until the last holder lets go" {
  var grip = Grip()
  grip.press(:space_bar)
  grip.press(:pointer(1))
  grip.release(:space_bar)
  expect grip.next_line() == :taut and grip.next_line() == :taut
  grip.release(:pointer(1))
  expect grip.next_line() == :slack
}

test "a tap between two ticks is one tick's tug" {
  var grip = Grip()
  grip.press(:pointer(1))
  grip.release(:pointer(1))
  expect grip.next_line() == :taut and grip.next_line() == :slack
}
