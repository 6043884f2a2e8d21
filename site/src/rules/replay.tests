import ./courses { Course }
import ./score { Score }

test "a replay ends up exactly where the crossing did" (course: Course, spells: [u8; 12]) {
  var voyage = Voyage(course.bay()), recording = Recording {}
  for i, ticks in spells {
    line: Line = if i % 2 == 0 { :slack } else { :taut }
    for _ in 0..ticks {
      recording.note(voyage, line)
      _ = voyage.advance(line)
    }
  }

  var replay = Replay(course.bay(), recording)
  for _ in 0..voyage.ticks { replay.advance() }

  expect replay.voyage.tub == voyage.tub and replay.voyage.score() == voyage.score()
}

fn replayed_score(course: Course) -> Score {
  changes: List<Int> = [0, 30, 84, 200, 330, 480, 560, 700, 742, 900, 1010]
  var replay = Replay(course.bay(), Recording { kite_ticks: 100, changes })
  for _ in 0..12_000 { replay.advance() }

  replay.voyage.score()
}

// Browsers hold recordings from earlier versions. These scores are what the first version gave, so
// if one changes, players' best crossings have stopped replaying as they were played.
test replayed_score {
  :morning  => Score { ticks: 2559, cups: 399 }
  :narrows  => Score { ticks: 3436, cups: 361 }
  :skerries => Score { ticks: 3620, cups: 399 }
  :squall   => Score { ticks: 3058, cups: 422 }
  :midnight => Score { ticks: 3797, cups: 366 }
}

test "a replay sets off with the water that the crossing had at its first tug" (cups: Cups) {
  var voyage = Voyage(Course.narrows.bay(), cups: cups), recording = Recording {}
  for tick in 0..200 {
    line: Line = if tick % 6 == 0 { :taut } else { :slack }
    recording.note(voyage, line)
    _ = voyage.advance(line)
  }

  var replay = Replay(Course.narrows.bay(), recording)
  expect replay.voyage.bath.remaining == cups
  for _ in 0..200 { replay.advance() }

  expect replay.voyage.bath == voyage.bath
}

test "a recording from before there were tours sets off with a full bath" {
  recording = json.decode<Recording>(`{"kite_ticks": 100, "changes": [0, 30]}`)
  expect Replay(Course.morning.bay(), recording).voyage.bath.remaining == 500
}
