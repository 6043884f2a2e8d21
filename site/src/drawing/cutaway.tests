import ../rules/bath { End }
import ../rules/courses { Course }

test "each end's water is drawn at its own height, however much has been spilled" (
  pushes: [i8; 12],
) {
  var bath = Bath()
  for push in pushes {
    bath.jolt(Int(push) * 200)
    for _ in 0..30 {
      bath.rock()
      _ = bath.overflow()

      // The floor is at 142, and the rim is half a meter above it, at 62.
      for (share, x, end) in [(0.0, 44.0, End.head), (1.0, 256.0, End.taps)] {
        y = 142.0 - 80.0 * F64(bath.height_at(end)) / 500_000.0
        expect (surface(bath, share) - vec2(x, y)).length() < 0.001
      }
    }
  }
}

test "the bather is alarmed by a wave that's going to spill, and not by one that isn't" {
  var voyage = Voyage(Course.morning.bay())
  _ = voyage.advance(:taut)
  _ = voyage.advance(:slack)
  expect mood(voyage, none) == :content
  _ = voyage.advance(:taut)
  expect mood(voyage, none) == :alarmed
}
