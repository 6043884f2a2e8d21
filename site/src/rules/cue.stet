// The button's forecast of what a tug would do to the bath.
part of voyage

// What the player is told about tugging now. It's risky if water would go overboard, and too late
// if it will whatever they do.
pub type Cue = ready | risky | too_late | pulling

pub fn Cue.is_warning(self) -> Bool { self is :risky | :too_late }

pub fn Voyage.cue(self) -> Cue {
  claim (result == :pulling) == (@line == :taut)

  // Even by a shore or the finish, nobody is told to wait unless some tug would spill.
  claim if result == :risky {
    any held in 1..=ticks_promised { @spills_within(ticks_promised, held) }
  }

  // Nor is a tug called safe unless some length of hold would stay dry.
  claim if result == :ready {
    any held in 1..=ticks_promised { not @spills_within(ticks_promised, held) }
  }

  // It's too late exactly when waiting would spill, and so would a hold of every length.
  claim (result == :too_late)
    == (@line == :slack
      and @spills_within(ticks_promised, 0)
      and every held in 1..=ticks_promised { @spills_within(ticks_promised, held) })

  // Steering is the player's job, so there's no warning of a crash that can still be avoided.
  spec is_tug_harmless = not @bath.tugged(@kite().pull(:taut)).tops_rim_within(ticks_promised)
  claim if result.is_warning() and is_tug_harmless {
    every held in 1..=ticks_promised { @spills_within(ticks_promised, held) }
  }

  if @line == :taut { return :pulling }

  // Whether the tub bumps can depend on how long the line is held, which isn't known yet. So the
  // water's own forecast stands, unless it would be wrong for a hold of every length.
  looks_dry = not @bath.spills_if_tugged(@kite().pull(:taut))
  is_safe = if looks_dry { @has_tug_that(spills: false) } else { not @has_tug_that(spills: true) }
  if is_safe { return :ready }

  // Trying every hold is slow, and if the water looked dry they've all been found to spill already.
  is_certain = @spills_if_waiting() and (looks_dry or not @has_tug_that(spills: false))
  if is_certain { :too_late } else { :risky }
}

fn Voyage.has_tug_that(self, spills: Bool) -> Bool {
  claim result == any held in 1..=ticks_per_rock { @spills_within(ticks_per_rock, held) == spills }

  for ticks_held in 1..=ticks_per_rock {
    if @spills_if_held(ticks_held) == spills { return true }
  }

  false
}

fn Voyage.spills_if_waiting(self) -> Bool { @spills_if_held(0) }

// Plays one rock of the water ahead, with the line held for the first `ticks_held` of it.
fn Voyage.spills_if_held(self, ticks_held: Int) -> Bool {
  claim result == @spills_within(ticks_per_rock, ticks_held)

  var trial = copy self
  for tick in 0..ticks_per_rock {
    invariant trial.spills_within(ticks_per_rock - tick, ticks_held - tick)
      == @spills_within(ticks_per_rock, ticks_held)

    events = trial.advance(if tick < ticks_held { :taut } else { :slack })
    if events.spill.total() > 0 { return true }
  }

  false
}

// This is 1.4 seconds. It's apart from the forecast's own limit, so shortening that breaks the
// proof.
const ticks_promised = 84

// Whether any cup is lost in the coming ticks, if the line is held for the first `ticks_held`.
pub spec fn Voyage.spills_within(self, ticks: Int, ticks_held: Int) -> Bool {
  if ticks <= 0 { return false }

  next = @advanced(if ticks_held > 0 { :taut } else { :slack })
  next.bath.remaining < @bath.remaining or next.spills_within(ticks - 1, ticks_held - 1)
}
