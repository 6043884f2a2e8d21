fn arrival(ticks: u16, cups: u8) -> Entry {
  Entry { score: Score { ticks, cups }, recording: Recording {} }
}

test "the best is by points, and a tie leaves the earlier one" {
  var logbook = Logbook()
  expect logbook.add(:morning, arrival(1800, 200))
  expect not logbook.add(:morning, arrival(1740, 190))
  expect logbook.add(:morning, arrival(1860, 211))
  expect logbook.best(:morning) == arrival(1860, 211)
  expect logbook.ducks(:morning) == 1 and logbook.ducks(:narrows) == 0
}
