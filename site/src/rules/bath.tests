import ./kite { full_strength }

fn leave(edit bath: Bath, ticks: Int) {
  for _ in 0..ticks {
    bath.rock()
    _ = bath.overflow()
  }
}

fn after_two_tugs(ticks_apart: Int) -> Bath {
  var bath = Bath()
  bath.tug(full_strength)
  leave(edit bath, ticks_apart)
  bath.tug(full_strength)
  leave(edit bath, 200)
  bath
}

test "one tug never spills a still bath" {
  var bath = Bath()
  bath.tug(each(0..=100) * 10_000)
  leave(edit bath, 600)
  expect bath.spilled == 0
}

test "a tug piles the water at the head end, and then at the taps" {
  var bath = Bath()
  bath.tug(full_strength)
  leave(edit bath, 21)
  expect 480_000 < bath.height_at(:head) < 490_000
  leave(edit bath, 42)
  expect 470_000 < bath.height_at(:taps) < 480_000
}

test "a second tug spills if the water is already running back" {
  expect 20 <= after_two_tugs(84).spilled <= 30
}

test "a second tug calms water that's running toward the taps" {
  bath = after_two_tugs(42)
  expect bath.spilled == 0
  expect bath.tilt.abs() < 10_000 and bath.flow.abs() < 750
}

test "water that's level with the rim stays in, and a hair more goes over that end" {
  var brimming = Bath { tilt: 120_000 }, back = Bath { tilt: 120_001 }
  var front = Bath { tilt: -120_001 }
  expect brimming.overflow() == Spill {}
  expect back.overflow() == Spill { head: 1 }
  expect front.overflow() == Spill { taps: 1 }
}

test "a bath that's left alone settles" (push: Flow) {
  var bath = Bath()
  bath.jolt(push)
  leave(edit bath, 3600)
  expect bath.tilt.abs() < 1000
}

test "the forecast of a spill comes true" (push: Flow, ticks: u8, strength: Strength) {
  var bath = Bath()
  bath.jolt(push)
  leave(edit bath, ticks)
  (forecast, before) = (bath.spills_if_tugged(strength), bath.spilled)
  bath.tug(strength)
  leave(edit bath, 600)
  expect forecast == (bath.spilled > before)
}
