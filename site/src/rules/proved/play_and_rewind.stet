// The game never calls this. It's here for its claims to be proved.
part of attempt

// A rewind leaves no trace of the five seconds that it undid, so they can change neither the score
// nor the replay. This plays any five seconds, with their ticks as the extras, and then rewinds.
pub fn play_and_rewind(edit attempt: Attempt<Int>, lines: [Line]) -> Int? {
  require attempt.voyage.stage == :under_way and not attempt.has_rewound and lines.size == 300
  claim if result is some(tick) {
    tick == 0
      and identical(attempt.voyage, old attempt.voyage)
      and identical(attempt.recording, old attempt.recording)
  }

  // It's refused only at the beach, or if those seconds spilled on a tour.
  claim if result is none and attempt.voyage.stage != :arrived {
    attempt.is_on_tour and attempt.voyage.bath.remaining < old attempt.voyage.bath.remaining
  }

  spec first = Snapshot { voyage: attempt.voyage, recording: attempt.recording, extras: 0 }
  for tick, line in lines {
    invariant attempt.voyage.bath.remaining <= first.voyage.bath.remaining
    invariant if tick == 0 {
      identical(attempt, old attempt)
    } else {
      identical(attempt.past[attempt.past.size - tick], first)
    }

    _ = attempt.advance(line, tick)
    if attempt.voyage.stage == :arrived { break }
  }

  attempt.rewind()
}
