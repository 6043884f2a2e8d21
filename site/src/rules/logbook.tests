import ./replay { Recording }
import ./score { Score }

fn arrival(ticks: u16, cups: u8) -> Arrival {
  Arrival { score: Score { ticks, cups }, recording: Recording {} }
}

test "the best is by points, and a tie leaves the earlier one" {
  var logbook = Logbook()
  expect logbook.add(:morning, arrival(1800, 200))
  expect not logbook.add(:morning, arrival(1740, 190))
  expect logbook.add(:morning, arrival(1860, 211))
  expect logbook.best(:morning) == arrival(1860, 211)
  expect logbook.personal_best(:morning).ducks() == 1
    and logbook.personal_best(:narrows).ducks() == 0
}

// Browsers hold bests under these names, and ducks are worked out from their scores. So renaming a
// course would lose its best, and raising a mark would take back a duck.
test "a saved best that just won a duck still has its course and that duck" {
  (course, name, marks) = each(
    (Course.morning, "morning", [1900, 2100]),
    (Course.narrows, "narrows", [1800, 1950]),
    (Course.skerries, "skerries", [1600, 1850]),
    (Course.squall, "squall", [1650, 1850]),
    (Course.midnight, "midnight", [1450, 1650]),
  )

  for i, mark in marks {
    expect saved_with(name, mark).personal_best(course).ducks() == i + 2
    expect saved_with(name, mark - 2).personal_best(course).ducks() == i + 1
  }
}

// Thirty seconds are worth 1,200 points, and the cups make up the rest.
fn saved_with(name: Text, points: Int) -> Logbook {
  text = `{"entries": {"NAME": {"score": {"ticks": 1800, "cups": CUPS}, "recording": {}}}}`
  json.decode<Logbook>(text.replace("NAME", name).replace("CUPS", "{(points - 1200) / 2}"))
}

// Every course has a different best.
fn full_logbook() -> Logbook {
  var logbook = Logbook()
  for i, course in Course.all {
    recording = Recording { kite_ticks: u16(i), changes: [0, 60 + i] }
    expect logbook.add(course, Arrival {
      score: Score { ticks: 1800 + i, cups: 400 + i },
      recording,
    })
  }

  logbook
}

// Only this course may have lost its best, both now and after it's been sailed and saved again.
fn expect_others_kept(text: Str, damaged: Course) {
  var logbook = read_logbook(text) else panic("every best was lost")
  _ = logbook.add(damaged, full_logbook().best(damaged) else panic("the course has no best"))
  saved_again = read_logbook(json.encode(logbook))
  for course in Course.all.filter(course => course != damaged) {
    expect logbook.best(course) == full_logbook().best(course)
    expect saved_again?.best(course) == full_logbook().best(course)
  }
}

test "whatever replaces any part of one saved best, or if it's missing, the others are kept" (
  course: Course,
  damage: json.Sample?,
) {
  for part in [
    "", "score", "score ticks", "score cups", "recording", "recording kite_ticks",
    "recording changes", "recording cups",
  ] {
    var saved = json.parse(json.encode(full_logbook())).tree()
    place = "entries {course.name} {part}"
    path = place.trim().split(' ').list()
    if damage is some(value) {
      expect saved.put_at(path, value.tree())
    } else {
      expect saved.remove_at(path) is not none
    }

    expect_others_kept(saved.json(), course)
  }
}

test "the others are kept beside a best that a strict reader of JSON would refuse" {
  damage = each(
    `{"score":1,"score":2}`,
    `"\ud800"`,
    `1e999`,
    `null,"morning":null`,
    "[".repeat(20_000) + "]".repeat(20_000),
  )
  logbook = full_logbook()
  sound = json.encode(logbook.entries["morning"])
  text = json.encode(logbook).replace(sound, damage)
  expect_others_kept(text, :morning)
  expect read_logbook(text)?.best(:morning) is none
}

test "a sound logbook is read whole, with a best from before the tour that has no cups at the start" {
  text = json.encode(full_logbook())
  expect text.contains(`,"cups":500`)
  expect read_logbook(each(text, text.replace(`,"cups":500`, ""))) == full_logbook()
}

test "what can't be made out course by course is ignored" {
  text = json.encode(full_logbook())
  expect read_logbook(each("", "null", "[]", `{"entries":7}`, text.first_bytes(text.size - 2)))
    is none
}
