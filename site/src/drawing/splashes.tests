import vectors { vec2 }
import ../rules/bath { Spill }
import ../rules/courses { Course }
import ../rules/kite { Line }

test "a spill shows one drop for each cup, behind the tub, and they all land" {
  var voyage = Voyage(Course.morning.bay()), splashes = Splashes {}
  for tick in 0..600 {
    events = voyage.advance(if tick == 0 or tick == 84 { :taut } else { :slack })
    splashes.advance(voyage, events, vec2(0.0, 1.0))
    if tick == 115 {
      expect splashes.drops.size == voyage.bath.spilled and voyage.bath.spilled > 0
      expect splashes.slop?.cups == voyage.bath.spilled and splashes.slop?.end == :head
      expect splashes.drops.all(drop => drop.place.y < voyage.tub.position.y)
    }
  }

  expect splashes.drops.is_empty() and splashes.ripples.is_empty()
}

test "each cup's drop leaves from the end that spilled, and each wave is counted afresh" {
  ahead = each(vec2(0.0, 1.0), vec2(-0.8, 0.6))
  var voyage = Voyage(each(Course.all).bay()), splashes = Splashes {}
  var cups_in_wave = 0, ends = Set<End>()
  while voyage.stage != :arrived {
    // Letting go for a moment after every third rock spills at the head, and the bumps at the taps.
    line: Line = if voyage.ticks % 252 == 251 { :slack } else { :taut }
    was_at_head = voyage.bath.tilt > 0
    events = voyage.advance(line)
    splashes.advance(voyage, events, ahead)
    if was_at_head != (voyage.bath.tilt > 0) { cups_in_wave = 0 }
    cups_in_wave += events.spill.total()

    // A new drop is level with the rim.
    new_drops = splashes.drops.filter(drop => drop.up == 1.0)
    expect new_drops.size == events.spill.total()
    if new_drops.is_empty() { continue }

    (end, outward) = if events.spill.head > 0 { (End.head, -ahead) } else { (End.taps, ahead) }
    expect splashes.slop == Slop { end, cups: cups_in_wave }
    for drop in new_drops {
      // The tub's ends are 1.8 meters from its middle.
      expect (drop.place - voyage.tub.position - outward * 1.8).length() < 0.61
    }

    ends.add(end)
  }

  expect ends.size == 2
}

test "the drops are thrown away from the tub" {
  (spill, side) = each((Spill { head: 20 }, -1.0), (Spill { taps: 20 }, 1.0))
  var splashes = Splashes {}
  splashes.advance(Voyage(Course.morning.bay()), Events { spill }, vec2(0.0, 1.0))
  expect splashes.drops.sum(drop => drop.velocity.y * side) / 20.0 > 1.0
}
