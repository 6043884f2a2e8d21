// One crossing of the bay, which brings the kite, the tub and the bath together.
import ./bath { Bath, Cups, Flow, Spill, fastest_flow, rim_height, starting_cups, ticks_per_rock }
import ./bay { Bay }
import ./kite { Kite, Line, Strength }
import ./score { Score, Ticks }
import ./tub { Tub }

part cue, proved/cue_comes_true

// A bump at one meter per second jolts the bath by this much.
const flow_per_impact = 3200.0

// Anything gentler is only the tub scraping along a shore.
const gentlest_bump = 0.6

// The clock starts at the first tug, so a player can take their time over that one.
pub type Stage = moored | under_way | arrived

pub type Voyage {
  pub readonly bay: Bay,
  // How many ticks the kite has flown of its current figure eight.
  pub readonly kite_ticks: Int,
  pub readonly stage: Stage = :moored,
  pub readonly ticks: Ticks = 0,
  pub readonly line: Line = :slack,
  pub readonly tub: Tub = Tub {},
  pub readonly bath: Bath = Bath(),
}

// What there was to see and hear in one tick.
pub data Events { tug: Strength = 0, bump: F64 = 0.0, spill: Spill = Spill {} }

pub fn Voyage.new(take bay: Bay, kite_ticks: Int = 0, cups: Cups = starting_cups) -> Voyage {
  claim result.stage == :moored and result.ticks == 0 and result.line == :slack
  claim result.bath.remaining == cups and result.bath.spilled == 500 - cups
  claim result.bath.is_still()

  Voyage { bay, kite_ticks, bath: Bath(cups: cups) }
}

pub proof fn single_crossing_starts_full(bay: Bay) {
  claim Voyage(bay).bath.remaining == 500 and Voyage(bay).bath.spilled == 0
}

pub fn Voyage.eights_flown(self) -> F64 { F64(@kite_ticks) / F64(@bay.ticks_per_eight) }
pub fn Voyage.kite(self) -> Kite { Kite.after(@eights_flown()) }

// Where the kite is depends only on how long it has flown, and not on the line, the tub or the
// bath.
pub proof fn kite_ignores_the_player(one: Voyage, other: Voyage) {
  require one.kite_ticks == other.kite_ticks and identical(one.bay, other.bay)
  claim identical(one.kite(), other.kite())
}

pub fn Voyage.score(self) -> Score {
  claim result.ticks == @ticks and result.cups == 500 - @bath.spilled

  Score { ticks: @ticks, cups: @bath.remaining }
}

pub fn Voyage.meters_to_go(self) -> Int {
  (@bay.length - @tub.position.y).ceil().to_int_clamped(low: 0)
}

// Plays one tick, with the line as the player is holding it.
pub fn Voyage.advance(edit self, line: Line) -> Events {
  spec is_towing = line == :taut and old @stage != :arrived
  spec is_crossing = old @stage == :under_way or result.tug > 0

  // A slack line never pulls. The tub only glides, wherever the kite is.
  claim if not is_towing { identical(@tub, old @tub.glide(@bay).tub) }
  claim if is_towing { identical(@tub, old @tub.towed_by(@kite()).glide(@bay).tub) }
  claim (@line == :taut) == is_towing
  claim (result.tug > 0) == (is_towing and old @line == :slack)

  // The tug is as strong as the kite's pull, and the bump as hard as the tub hit.
  spec towed = if is_towing { old @tub.towed_by(@kite()) } else { old @tub }
  spec impact = towed.glide(old @bay).impact
  claim if result.tug > 0 { result.tug == old @kite().pull(:taut) }
  claim identical(result.bump, if not is_crossing or impact < gentlest_bump { 0.0 } else { impact })

  // Water leaves only as a spill that's reported.
  claim @bath.remaining == old @bath.remaining - result.spill.total()

  // The wave is the water once this tick has moved it. It leaves an end exactly if it's above the
  // rim there, and otherwise it stays just as it is.
  spec wave = (old @bath).tugged(result.tug).jolted(push_from(result.bump)).rocked()
  claim (result.spill.head > 0) == (is_crossing and wave.height_at(:head) > rim_height)
  claim (result.spill.taps > 0) == (is_crossing and wave.height_at(:taps) > rim_height)
  claim if is_crossing and result.spill.total() == 0 { identical(@bath, wave) }

  // However big the wave, no end is drained to as much as a cup below the rim.
  claim if result.spill.head > 0 { @bath.is_brimming_at(:head) }
  claim if result.spill.taps > 0 { @bath.is_brimming_at(:taps) }

  // Still water stays still unless there's a tug or a bump.
  claim if old @bath.is_still() and result.tug == 0 and result.bump == 0.0 {
    identical(@bath, old @bath)
  }

  // Each pull starts still water rocking.
  claim if old @bath.is_still() and result.tug > 0 and result.bump == 0.0 {
    @bath.tilt > 0 and @bath.flow > 0
  }

  // The clock counts each tick from the first tug until the tub reaches the far beach.
  claim @ticks == old @ticks + if is_crossing { 1 } else { 0 }
  claim if is_crossing {
    @stage == if @tub.position.y >= @bay.length { :arrived } else { :under_way }
  } else {
    @stage == old @stage
  }

  // The kite flies on by itself, whatever the player does.
  claim @kite_ticks == (old @kite_ticks + 1).floor_mod(@bay.ticks_per_eight)
  claim identical(@bay, old @bay)

  // Nothing that happens after the finish can change the result.
  claim if old @stage == :arrived {
    @stage == :arrived and @ticks == old @ticks and @bath.remaining == old @bath.remaining
  }

  tug = @set_line(if @stage == :arrived { :slack } else { line })
  bump = @move_tub()
  @kite_ticks = (@kite_ticks + 1).floor_mod(@bay.ticks_per_eight)
  if @stage != :under_way {
    @bath.steady()
    return Events {}
  }

  @bath.rock()
  spill = @bath.overflow()
  @ticks += 1
  if @tub.position.y >= @bay.length { @stage = :arrived }

  Events { tug, bump, spill }
}

// A claim can't call a method that edits, so this gives the voyage that `advance` would leave.
pub fn Voyage.advanced(self, line: Line) -> Voyage {
  var voyage = self
  _ = voyage.advance(line)
  voyage
}

// Returns the strength of the tug, which is 0 unless the line has just come tight.
fn Voyage.set_line(edit self, line: Line) -> Strength {
  tug = if @line == :slack { @kite().pull(line) } else { 0 }
  @line = line
  @bath.tug(tug)
  if tug > 0 and @stage == :moored { @stage = :under_way }

  tug
}

// Returns the speed of any bump.
fn Voyage.move_tub(edit self) -> F64 {
  towed = if @line == :taut { @tub.towed_by(@kite()) } else { @tub }
  glide = towed.glide(@bay)
  @tub = glide.tub
  if glide.impact < gentlest_bump { return 0.0 }

  @bath.jolt(push_from(glide.impact))
  glide.impact
}

// The tub stops short, and its water carries on toward the taps.
pub fn push_from(bump: F64) -> Flow {
  claim result <= 0
  claim if bump == 0.0 { result == 0 }

  -(bump * flow_per_impact).to_int_clamped(0, fastest_flow)
}
