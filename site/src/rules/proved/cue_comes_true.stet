// The game never calls this. It's here for its claim to be proved.
part of voyage

// The warning comes true. This plays the tug that the player would make now, held for any time, and
// follows the water through one rock. Past a bump or the finish, only the cue's own claims apply.
pub fn cue_comes_true(take voyage: Voyage, ticks_held: Int) -> Bool {
  require voyage.line == :slack and ticks_held > 0
  claim result

  cue = voyage.cue()

  // A tug that meets no bump does as the water's forecast says, and so the cue keeps to that.
  spec forecast = voyage.bath.spills_if_tugged(voyage.kite().pull(:taut))
  spec held = min(ticks_held, ticks_promised)
  spec spills = voyage.spills_within(ticks_promised, held)
  prove if spills == forecast { cue.is_warning() == forecast }
  for tick in 0..ticks_promised {
    invariant spills == voyage.spills_within(ticks_promised - tick, held - tick)
    invariant if tick == 0 {
      identical(voyage, old voyage)
    } else {
      forecast == voyage.bath.tops_rim_within(ticks_promised - tick)
        and voyage.stage != :moored
        and (tick > ticks_held or voyage.line == :taut)
    }

    if voyage.stage == :arrived { return true }

    spec before = if tick == 0 {
      voyage.bath.tugged(voyage.kite().pull(:taut))
    } else {
      voyage.bath
    }

    prove forecast == before.tops_rim_within(ticks_promised - tick)
    events = voyage.advance(if tick < ticks_held { :taut } else { :slack })
    if events.bump != 0.0 { return true }

    // These steps only make the proof quicker.
    prove identical(before.tugged(0), before) and identical(before.jolted(0), before)
    prove (events.spill.total() > 0) == (before.rocked().crest() > rim_height)
    prove if events.spill.total() == 0 { identical(voyage.bath, before.rocked()) }
    if events.spill.total() > 0 { return cue.is_warning() }
  }

  cue == :ready
}
