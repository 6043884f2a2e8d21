// The best crossing of each course, with enough to play it again.
import json { Json }
import ./courses { Course }
import ./replay { Recording }
import ./score { Score }

pub data Entry { score: Score, recording: Recording }
pub Entry is Json

// The keys are the courses' names.
pub type Logbook { entries: Map<Text, Entry> = Map() }
pub Logbook is Json

pub fn Logbook.new() -> Logbook { Logbook {} }

pub fn Logbook.best(self, course: Course) -> read Entry? { @entries.get(course.name) }

pub fn Logbook.ducks(self, course: Course) -> Int {
  if @best(course) is some(best) { course.ducks_for(best.score) } else { 0 }
}

// Keeps the entry if it's the course's first, or beats its best, and returns whether it did.
pub fn Logbook.add(edit self, course: Course, entry: Entry) -> Bool {
  claim @best(course) is some(best) and best.score.points() >= entry.score.points()
  claim result != (old @best(course) is some(best) and best.score.points() >= entry.score.points())
  claim every other: Course { other == course or @best(other) == old @best(other) }
  claim if result { @best(course) == entry } else { identical(self, old self) }

  // No best score is ever lost or lowered, on any course.
  claim every name, earlier in old @entries {
    @entries.get(name) is some(later) and later.score.points() >= earlier.score.points()
  }

  if @best(course) is some(best) and best.score.points() >= entry.score.points() { return false }

  @entries[course.name] = entry
  true
}

pub fn read_logbook(text: Str) -> Logbook? { json.try_decode<Logbook>(text) }
