// Ways for tests to sail a crossing or a tour, with no page.
import ./bay { Bay }
import ./courses { Course }
import ./kite { Line }
import ./replay { Recording, Replay }
import ./tour { Tour }
import ./voyage { Voyage }

pub const open_water = Bay { length: 60.0, ticks_per_eight: 240, islands: [] }

pub fn hold(edit voyage: Voyage, line: Line, ticks: Int) {
  for _ in 0..ticks { _ = voyage.advance(line) }
}

// How a recording's tub stands after this many ticks, or else on reaching the beach.
pub fn replayed(course: Course, recording: Recording, ticks: Int? = none) -> Voyage {
  var replay = Replay(course.bay(), recording)
  if ticks is some(count) {
    for _ in 0..count { replay.advance() }
  } else {
    while replay.voyage.stage != :arrived { replay.advance() }
  }

  replay.voyage
}

// Makes one try at the next leg, and holds the line until the beach or for this many ticks.
pub fn hold_on(edit tour: Tour, ticks_waited: Int = 0, ticks_held: Int? = none) {
  var voyage = tour.moor(), recording = Recording {}
  hold(edit voyage, :slack, ticks_waited)
  while voyage.stage != :arrived and voyage.ticks != ticks_held {
    recording.note(voyage, :taut)
    _ = voyage.advance(:taut)
  }

  tour.follow(voyage, recording)
}

// A tour that has held through this many legs, and waited only before the first.
pub fn held_through(legs: Int, ticks_waited: Int = 0) -> Tour {
  var tour = Tour()
  for leg in 0..legs {
    hold_on(edit tour, ticks_waited: if leg == 0 { ticks_waited } else { 0 })
  }

  tour
}

// A tour that has only tapped the line, so each leg has taken over ten minutes and 2,000 tugs.
pub fn tapped_through(legs: Int) -> Tour {
  var tour = Tour()
  for _ in 0..legs {
    var voyage = tour.moor(), recording = Recording {}
    while voyage.stage != :arrived {
      line: Line = if voyage.ticks % 23 == 0 { :taut } else { :slack }
      recording.note(voyage, line)
      _ = voyage.advance(line)
    }

    tour.follow(voyage, recording)
  }

  tour
}
