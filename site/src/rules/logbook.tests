fn arrival(ticks: u16, cups: u8) -> Entry {
  Entry { score: Score { ticks, cups }, recording: Recording {} }
}

test "the best is by points, and a tie leaves the earlier one" {
  var logbook = Logbook()
  expect logbook.add(:morning, arrival(1800, 200))
  expect not logbook.add(:morning, arrival(1740, 190))
  expect logbook.add(:morning, arrival(1860, 211))
  expect logbook.best(:morning) == arrival(1860, 211)
  expect logbook.ducks(:morning) == 1 and logbook.ducks(:narrows) == 0
}

// Browsers hold bests under these names, and ducks are worked out from their scores. So renaming a
// course would lose its best, and raising a mark would take back a duck.
test "a saved best that just won a duck still has its course and that duck" {
  (course, name, marks) = each(
    (Course.morning, "morning", [1900, 2100]),
    (Course.narrows, "narrows", [1800, 1950]),
    (Course.skerries, "skerries", [1600, 1850]),
    (Course.squall, "squall", [1650, 1850]),
    (Course.midnight, "midnight", [1450, 1650]),
  )

  for i, mark in marks {
    expect saved_with(name, mark).ducks(course) == i + 2
    expect saved_with(name, mark - 2).ducks(course) == i + 1
  }
}

// Thirty seconds are worth 1,200 points, and the cups make up the rest.
fn saved_with(name: Text, points: Int) -> Logbook {
  text = `{"entries": {"NAME": {"score": {"ticks": 1800, "cups": CUPS}, "recording": {}}}}`
  json.decode<Logbook>(text.replace("NAME", name).replace("CUPS", "{(points - 1200) / 2}"))
}
