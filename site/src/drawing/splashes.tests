import vectors { vec2 }
import ../rules/courses { Course }

test "a spill shows one drop for each cup, behind the tub, and they all land" {
  var voyage = Voyage(Course.morning.bay()), splashes = Splashes {}
  for tick in 0..600 {
    events = voyage.advance(if tick == 0 or tick == 84 { :taut } else { :slack })
    splashes.advance(voyage, events, vec2(0.0, 1.0))
    if tick == 115 {
      expect splashes.drops.size == voyage.bath.spilled and voyage.bath.spilled > 0
      expect splashes.slop?.cups == voyage.bath.spilled and splashes.slop?.end == :head
      expect splashes.drops.all(drop => drop.place.y < voyage.tub.position.y)
    }
  }

  expect splashes.drops.is_empty() and splashes.ripples.is_empty()
}
