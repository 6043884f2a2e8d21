// The best crossing of each course.
import json { Json }
import ./arrival { Arrival }
import ./courses { Course }
import ./goals { PersonalBest }

// The keys are the courses' names.
pub type Logbook { entries: Map<Text, Arrival> = Map() }
pub Logbook is Json

pub fn Logbook.new() -> Logbook { Logbook {} }

pub fn Logbook.best(self, course: Course) -> read Arrival? { @entries.get(course.name) }

pub fn Logbook.personal_best(self, course: Course) -> PersonalBest {
  PersonalBest { points: @best(course)?.score.points(), marks: course.marks() }
}

// Keeps the arrival if it's the course's first, or beats its best, and returns whether it did.
pub fn Logbook.add(edit self, course: Course, arrival: Arrival) -> Bool {
  claim @best(course) is some(best) and best.score.points() >= arrival.score.points()
  claim result
    != (old @best(course) is some(best) and best.score.points() >= arrival.score.points())
  claim every other: Course { other == course or @best(other) == old @best(other) }
  claim if result { @best(course) == arrival } else { identical(self, old self) }

  // No best score is ever lost or lowered, on any course.
  claim every name, earlier in old @entries {
    @entries.get(name) is some(later) and later.score.points() >= earlier.score.points()
  }

  if @best(course) is some(best) and best.score.points() >= arrival.score.points() { return false }

  @entries[course.name] = arrival
  true
}

// A damaged best is left out, and never costs another course its own.
pub fn read_logbook(text: Str) -> Logbook? {
  var logbook = json.try_decode<Logbook>(text) else try read_course_by_course(text)

  // Missing tugs decode as none, and no crossing starts without one.
  logbook.entries.retain((_, best) => not best.recording.changes.is_empty())
  logbook
}

// The whole text is only held to JSON's syntax, since any other fault may lie within one best.
fn read_course_by_course(text: Str) -> Logbook? {
  options = json.Options { allow_duplicates: true, keep_deeper_raw: true }
  saved = json.parse_with(text, options) catch _ { return none }
  var logbook = Logbook()
  for course in try saved.at("entries").as_object() {
    logbook.entries[course.name] = json.try_decode<Arrival>(course.value.json()) else continue
  }

  logbook
}
