import ../rules/courses { Course }
import ../rules/kite { Line }

test "the tub and the kite are drawn where they are, and the line is straight only if it pulls" {
  var voyage = Voyage(Course.morning.bay()), pose = Pose {}
  for line in [Line.slack, :taut, :slack, :taut] {
    for _ in 0..30 {
      _ = voyage.advance(line)
      pose.follow(voyage, tick_seconds, 0.0)
      expect pose.position == voyage.tub.position and pose.kite() == voyage.kite()
    }

    expect pose.tension.is_near(if line == :taut { 1.0 } else { 0.0 }, 0.02)
  }
}
