// The rules have no chance in them, so a crossing can be played again from its tugs alone.
import json { Json }
import ./bath { Cups, starting_cups }
import ./bay { Bay }
import ./kite { Line }
import ./score { Score }
import ./tub { ticks_per_second }
import ./voyage { Voyage }

pub data Recording {
  // How far the kite was through its figure eight at the first tug.
  kite_ticks: u16 = 0,
  // The ticks at which the line changed, starting with the one where it first came taut.
  changes: List<Int> = [],
  // What the bath held at the first tug. It's less than full only on a tour.
  cups: Cups = starting_cups,
}

pub Recording is Json

// Call this before each tick, with the line that's about to be played.
pub fn Recording.note(edit self, voyage: Voyage, line: Line) {
  if line == voyage.line or voyage.stage == :arrived { return }
  if voyage.stage == :moored {
    @kite_ticks = u16(voyage.kite_ticks)
    @cups = voyage.bath.remaining
  }

  @changes.push(voyage.ticks)
}

pub type Replay { pub readonly voyage: Voyage, changes: List<Int> }

pub fn Replay.new(bay: Bay, recording: Recording) -> Replay {
  voyage = Voyage(bay, kite_ticks: recording.kite_ticks, cups: recording.cups)
  Replay { voyage, changes: recording.changes.sorted() }
}

pub fn Replay.advance(edit self) {
  changes_so_far = @changes.partition_point(tick => tick <= @voyage.ticks)
  _ = @voyage.advance(if changes_so_far % 2 == 1 { :taut } else { :slack })
}

// Only this much of a recording is checked, so that a damaged one can't hang the page.
const most_ticks_checked = 10 * 60 * ticks_per_second

// Whether playing it again arrives with this score.
pub fn Recording.bears_out(self, bay: Bay, score: Score) -> Bool {
  var replay = Replay(bay, self)
  for _ in 0..min(score.ticks, most_ticks_checked) { replay.advance() }

  voyage = replay.voyage
  if score.ticks > most_ticks_checked {
    voyage.stage == :under_way and voyage.bath.remaining >= score.cups
  } else {
    voyage.stage == :arrived and voyage.score() == score
  }
}
