import ./courses { Course }

test "a replay ends up exactly where the crossing did" (course: Course, spells: [u8; 12]) {
  var voyage = Voyage(course.bay()), recording = Recording {}
  for i, ticks in spells {
    line: Line = if i % 2 == 0 { :slack } else { :taut }
    for _ in 0..ticks {
      recording.note(voyage, line)
      _ = voyage.advance(line)
    }
  }

  var replay = Replay(course.bay(), recording)
  for _ in 0..voyage.ticks { replay.advance() }

  expect replay.voyage.tub == voyage.tub and replay.voyage.score() == voyage.score()
}
