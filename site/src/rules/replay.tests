import ./courses { Course }
import ./sailing { replayed }
import ./score { Score }

test "a replay ends up exactly where the crossing did" (course: Course, spells: [u8; 12]) {
  var voyage = Voyage(course.bay()), recording = Recording {}
  for i, ticks in spells {
    line: Line = if i % 2 == 0 { :slack } else { :taut }
    for _ in 0..ticks {
      recording.note(voyage, line)
      _ = voyage.advance(line)
    }
  }

  again = replayed(course, recording, ticks: voyage.ticks)
  expect again.tub == voyage.tub and again.score() == voyage.score()
}

fn replayed_score(course: Course) -> Score {
  changes: List<Int> = [0, 30, 84, 200, 330, 480, 560, 700, 742, 900, 1010]
  replayed(course, Recording { kite_ticks: 100, changes }, ticks: 12_000).score()
}

// Browsers hold recordings from earlier versions. These scores are what the first version gave, so
// if one changes, players' best crossings have stopped replaying as they were played.
test replayed_score {
  :morning  => Score { ticks: 2559, cups: 399 }
  :narrows  => Score { ticks: 3436, cups: 361 }
  :skerries => Score { ticks: 3620, cups: 399 }
  :squall   => Score { ticks: 3058, cups: 422 }
  :midnight => Score { ticks: 3797, cups: 366 }
}

test "a replay sets off with the water that the crossing had at its first tug" (cups: Cups) {
  var voyage = Voyage(Course.narrows.bay(), cups: cups), recording = Recording {}
  for tick in 0..200 {
    line: Line = if tick % 6 == 0 { :taut } else { :slack }
    recording.note(voyage, line)
    _ = voyage.advance(line)
  }

  expect replayed(:narrows, recording, ticks: 0).bath.remaining == cups
  expect replayed(:narrows, recording, ticks: 200).bath == voyage.bath
}

test "a recording from before there were tours sets off with a full bath" {
  recording = json.decode<Recording>(`{"kite_ticks": 100, "changes": [0, 30]}`)
  expect replayed(:morning, recording, ticks: 0).bath.remaining == 500
}
