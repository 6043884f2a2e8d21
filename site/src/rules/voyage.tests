import vectors { vec2 }
import ./bay { Island }
import ./sailing { hold, open_water }

test "until the first tug the kite flies, and nothing else moves" {
  var voyage = Voyage(open_water)
  hold(edit voyage, :slack, 300)
  expect voyage.kite().bearing == 700
  expect voyage.stage == :moored and voyage.ticks == 0 and voyage.tub == Tub {}
}

test "the tub goes to whichever side the kite is on while the line is held" {
  var right = Voyage(open_water), left = Voyage(open_water, kite_ticks: 120)
  hold(edit right, :taut, 120)
  hold(edit left, :taut, 120)
  expect right.tub.position.x > 4.0
  expect left.tub.position.x.is_near(-right.tub.position.x, 0.001)
}

test "one long pull crosses open water without a spill" {
  var voyage = Voyage(open_water, kite_ticks: each(0..8) * 30)
  hold(edit voyage, :taut, 900)
  expect voyage.stage == :arrived and voyage.bath.remaining == 500
}

test "the second pull spills or not by its timing" {
  (ticks_apart, is_wet) = each((42, false), (84, true), (126, false), (168, true))
  var voyage = Voyage(open_water)
  hold(edit voyage, :taut, 20)
  hold(edit voyage, :slack, ticks_apart - 20)
  expect voyage.cue() == if is_wet { :risky } else { :ready }
  hold(edit voyage, :taut, 200)
  expect (voyage.bath.spilled > 0) == is_wet
}

test "running into an island throws water over the taps" {
  wall = Island { center: vec2(0.0, 70.0), radius: 40.0, scenery: :rocks }
  var voyage = Voyage(Bay { ..open_water, islands: [wall] }), events = Events {}
  while events.spill.total() == 0 and voyage.ticks < 900 { events = voyage.advance(:taut) }

  expect events.spill.taps > 0
}

test "past the finish there's no way to go, and the water settles" {
  var voyage = Voyage(open_water)
  while voyage.stage != :arrived { hold(edit voyage, :taut, 1) }

  expect voyage.bath.tilt != 0
  hold(edit voyage, :taut, 120)
  expect voyage.tub.position.y > 61.0 and voyage.meters_to_go() == 0
  expect voyage.bath.tilt == 0 and voyage.bath.flow == 0
}

test "the kite's path is the same whatever the player does" (lines: List<Line>) {
  var played = Voyage(open_water), idle = Voyage(open_water)
  for line in lines {
    hold(edit played, line, 7)
    hold(edit idle, :slack, 7)
    expect played.kite() == idle.kite()
  }
}

test push_from {
  0.0  => 0
  0.6  => -1920
  5.0  => -16_000
  40.0 => -27_000
}
