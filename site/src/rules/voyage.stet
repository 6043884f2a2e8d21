// One crossing of the bay, which brings the kite, the tub and the bath together.
import ./bath { Bath, Cups, Flow, Spill, fastest_flow, rim_height, starting_cups, ticks_per_rock }
import ./bay { Bay }
import ./kite { Kite, Line, Strength }
import ./score { Score, Ticks }
import ./tub { Tub }

// A bump at one meter per second jolts the bath by this much.
const flow_per_impact = 3200.0

// Anything gentler is only the tub scraping along a shore.
const gentlest_bump = 0.6

// The clock starts at the first tug, so a player can take their time over that one.
pub type Stage = moored | under_way | arrived

pub type Voyage {
  pub readonly bay: Bay,
  // How many ticks the kite has flown of its current figure eight.
  pub readonly kite_ticks: Int,
  pub readonly stage: Stage = :moored,
  pub readonly ticks: Ticks = 0,
  pub readonly line: Line = :slack,
  pub readonly tub: Tub = Tub {},
  pub readonly bath: Bath = Bath(),
}

// What there was to see and hear in one tick.
pub data Events { tug: Strength = 0, bump: F64 = 0.0, spill: Spill = Spill {} }

pub fn Voyage.new(take bay: Bay, kite_ticks: Int = 0, cups: Cups = starting_cups) -> Voyage {
  claim result.stage == :moored and result.ticks == 0 and result.line == :slack
  claim result.bath.remaining == cups and result.bath.spilled == 500 - cups
  claim result.bath.is_still()

  Voyage { bay, kite_ticks, bath: Bath(cups: cups) }
}

pub proof fn single_crossing_starts_full(bay: Bay) {
  claim Voyage(bay).bath.remaining == 500 and Voyage(bay).bath.spilled == 0
}

pub fn Voyage.eights_flown(self) -> F64 { F64(@kite_ticks) / F64(@bay.ticks_per_eight) }
pub fn Voyage.kite(self) -> Kite { Kite.after(@eights_flown()) }

// Where the kite is depends only on how long it has flown, and not on the line, the tub or the
// bath.
pub proof fn kite_ignores_the_player(one: Voyage, other: Voyage) {
  require one.kite_ticks == other.kite_ticks and identical(one.bay, other.bay)
  claim identical(one.kite(), other.kite())
}

pub fn Voyage.score(self) -> Score {
  claim result.ticks == @ticks and result.cups == 500 - @bath.spilled

  Score { ticks: @ticks, cups: @bath.remaining }
}

pub fn Voyage.meters_to_go(self) -> Int {
  (@bay.length - @tub.position.y).ceil().to_int_clamped(low: 0)
}

// What the player is told about tugging now. It's risky if water would go overboard, and too late
// if it will whatever they do.
pub type Cue = ready | risky | too_late | pulling

pub fn Cue.is_warning(self) -> Bool { self is :risky | :too_late }

pub fn Voyage.cue(self) -> Cue {
  claim (result == :pulling) == (@line == :taut)

  // Even by a shore or the finish, nobody is told to wait unless some tug would spill.
  claim if result == :risky {
    any held in 1..=ticks_promised { @spills_within(ticks_promised, held) }
  }

  // Nor is a tug called safe unless some length of hold would stay dry.
  claim if result == :ready {
    any held in 1..=ticks_promised { not @spills_within(ticks_promised, held) }
  }

  // It's too late exactly when waiting would spill, and so would a hold of every length.
  claim (result == :too_late)
    == (@line == :slack
      and @spills_within(ticks_promised, 0)
      and every held in 1..=ticks_promised { @spills_within(ticks_promised, held) })

  // Steering is the player's job, so there's no warning of a crash that can still be avoided.
  spec is_tug_harmless = not @bath.tugged(@kite().pull(:taut)).tops_rim_within(ticks_promised)
  claim if result.is_warning() and is_tug_harmless {
    every held in 1..=ticks_promised { @spills_within(ticks_promised, held) }
  }

  if @line == :taut { return :pulling }

  // Whether the tub bumps can depend on how long the line is held, which isn't known yet. So the
  // water's own forecast stands, unless it would be wrong for a hold of every length.
  looks_dry = not @bath.would_spill(@kite().pull(:taut))
  is_safe = if looks_dry { @has_tug_that(spills: false) } else { not @has_tug_that(spills: true) }
  if is_safe { return :ready }

  // Trying every hold is slow, and if the water looked dry they've all been found to spill already.
  is_certain = @would_spill(0) and (looks_dry or not @has_tug_that(spills: false))
  if is_certain { :too_late } else { :risky }
}

fn Voyage.has_tug_that(self, spills: Bool) -> Bool {
  claim result == any held in 1..=ticks_per_rock { @spills_within(ticks_per_rock, held) == spills }

  for ticks_held in 1..=ticks_per_rock {
    if @would_spill(ticks_held) == spills { return true }
  }

  false
}

// Plays one rock of the water ahead, with the line held for the first `ticks_held` of it.
fn Voyage.would_spill(self, ticks_held: Int) -> Bool {
  claim result == @spills_within(ticks_per_rock, ticks_held)

  var trial = copy self
  for tick in 0..ticks_per_rock {
    invariant trial.spills_within(ticks_per_rock - tick, ticks_held - tick)
      == @spills_within(ticks_per_rock, ticks_held)

    events = trial.advance(if tick < ticks_held { :taut } else { :slack })
    if events.spill.total() > 0 { return true }
  }

  false
}

// This is 1.4 seconds. It's apart from the forecast's own limit, so shortening that breaks the
// proof.
const ticks_promised = 84

// Whether any cup is lost in the coming ticks, if the line is held for the first `ticks_held`.
pub spec fn Voyage.spills_within(self, ticks: Int, ticks_held: Int) -> Bool {
  if ticks <= 0 { return false }

  next = @advanced(if ticks_held > 0 { :taut } else { :slack })
  next.bath.remaining < @bath.remaining or next.spills_within(ticks - 1, ticks_held - 1)
}

pub fn Voyage.advanced(self, line: Line) -> Voyage {
  var voyage = self
  _ = voyage.advance(line)
  voyage
}

// The warning comes true. This plays the tug that the player would make now, held for any time, and
// follows the water through one rock. Past a bump or the finish, only the cue's own claims apply.
pub fn cue_comes_true(take voyage: Voyage, ticks_held: Int) -> Bool {
  require voyage.line == :slack and ticks_held > 0
  claim result

  cue = voyage.cue()

  // A tug that meets no bump does as the water's forecast says, and so the cue keeps to that.
  spec forecast = voyage.bath.would_spill(voyage.kite().pull(:taut))
  spec held = min(ticks_held, ticks_promised)
  spec spills = voyage.spills_within(ticks_promised, held)
  prove if spills == forecast { cue.is_warning() == forecast }
  for tick in 0..ticks_promised {
    invariant spills == voyage.spills_within(ticks_promised - tick, held - tick)
    invariant if tick == 0 {
      identical(voyage, old voyage)
    } else {
      forecast == voyage.bath.tops_rim_within(ticks_promised - tick)
        and voyage.stage != :moored
        and (tick > ticks_held or voyage.line == :taut)
    }

    if voyage.stage == :arrived { return true }

    spec before = if tick == 0 {
      voyage.bath.tugged(voyage.kite().pull(:taut))
    } else {
      voyage.bath
    }

    prove forecast == before.tops_rim_within(ticks_promised - tick)
    events = voyage.advance(if tick < ticks_held { :taut } else { :slack })
    if events.bump != 0.0 { return true }

    // These steps only make the proof quicker.
    prove identical(before.tugged(0), before) and identical(before.jolted(0), before)
    prove (events.spill.total() > 0) == (before.rocked().crest() > rim_height)
    prove if events.spill.total() == 0 { identical(voyage.bath, before.rocked()) }
    if events.spill.total() > 0 { return cue.is_warning() }
  }

  cue == :ready
}

// Plays one tick, with the line as the player is holding it.
pub fn Voyage.advance(edit self, line: Line) -> Events {
  spec is_towing = line == :taut and old @stage != :arrived
  spec is_crossing = old @stage == :under_way or result.tug > 0

  // A slack line never pulls. The tub only glides, wherever the kite is.
  claim if not is_towing { identical(@tub, old @tub.glide(@bay).tub) }
  claim if is_towing { identical(@tub, old @tub.towed_by(@kite()).glide(@bay).tub) }
  claim (@line == :taut) == is_towing
  claim (result.tug > 0) == (is_towing and old @line == :slack)

  // The tug is as strong as the kite's pull, and the bump as hard as the tub hit.
  spec towed = if is_towing { old @tub.towed_by(@kite()) } else { old @tub }
  spec impact = towed.glide(old @bay).impact
  claim if result.tug > 0 { result.tug == old @kite().pull(:taut) }
  claim identical(result.bump, if not is_crossing or impact < gentlest_bump { 0.0 } else { impact })

  // Water leaves only as a spill that's reported.
  claim @bath.remaining == old @bath.remaining - result.spill.total()

  // The wave is the water once this tick has moved it. It leaves an end exactly if it's above the
  // rim there, and otherwise it stays just as it is.
  spec wave = (old @bath).tugged(result.tug).jolted(push_from(result.bump)).rocked()
  claim (result.spill.head > 0) == (is_crossing and wave.height_at(:head) > rim_height)
  claim (result.spill.taps > 0) == (is_crossing and wave.height_at(:taps) > rim_height)
  claim if is_crossing and result.spill.total() == 0 { identical(@bath, wave) }

  // However big the wave, no end is drained to as much as a cup below the rim.
  claim if result.spill.head > 0 { @bath.is_brimming_at(:head) }
  claim if result.spill.taps > 0 { @bath.is_brimming_at(:taps) }

  // Still water stays still unless there's a tug or a bump.
  claim if old @bath.is_still() and result.tug == 0 and result.bump == 0.0 {
    identical(@bath, old @bath)
  }

  // Each pull starts still water rocking.
  claim if old @bath.is_still() and result.tug > 0 and result.bump == 0.0 {
    @bath.tilt > 0 and @bath.flow > 0
  }

  // The clock counts each tick from the first tug until the tub reaches the far beach.
  claim @ticks == old @ticks + if is_crossing { 1 } else { 0 }
  claim if is_crossing {
    @stage == if @tub.position.y >= @bay.length { :arrived } else { :under_way }
  } else {
    @stage == old @stage
  }

  // The kite flies on by itself, whatever the player does.
  claim @kite_ticks == (old @kite_ticks + 1).floor_mod(@bay.ticks_per_eight)
  claim identical(@bay, old @bay)

  // Nothing that happens after the finish can change the result.
  claim if old @stage == :arrived {
    @stage == :arrived and @ticks == old @ticks and @bath.remaining == old @bath.remaining
  }

  tug = @set_line(if @stage == :arrived { :slack } else { line })
  bump = @move_tub()
  @kite_ticks = (@kite_ticks + 1).floor_mod(@bay.ticks_per_eight)
  if @stage != :under_way {
    @bath.steady()
    return Events {}
  }

  @bath.rock()
  spill = @bath.overflow()
  @ticks += 1
  if @tub.position.y >= @bay.length { @stage = :arrived }

  Events { tug, bump, spill }
}

// Returns the strength of the tug, which is 0 unless the line has just come tight.
fn Voyage.set_line(edit self, line: Line) -> Strength {
  tug = if @line == :slack { @kite().pull(line) } else { 0 }
  @line = line
  @bath.tug(tug)
  if tug > 0 and @stage == :moored { @stage = :under_way }

  tug
}

// Returns the speed of any bump.
fn Voyage.move_tub(edit self) -> F64 {
  towed = if @line == :taut { @tub.towed_by(@kite()) } else { @tub }
  glide = towed.glide(@bay)
  @tub = glide.tub
  if glide.impact < gentlest_bump { return 0.0 }

  @bath.jolt(push_from(glide.impact))
  glide.impact
}

// The tub stops short, and its water carries on toward the taps.
pub fn push_from(bump: F64) -> Flow {
  claim result <= 0
  claim if bump == 0.0 { result == 0 }

  -(bump * flow_per_impact).to_int_clamped(0, fastest_flow)
}
