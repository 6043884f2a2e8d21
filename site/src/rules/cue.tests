import ./courses { Course }
import ./sailing { hold, open_water }

// cue_comes_true proves this for one rock of the water, and this follows it for five.
test "the cue for a second tug is right at every tick, wherever the kite is" {
  var voyage = Voyage(open_water, kite_ticks: each(0..8) * 15), cues = Set<Cue>()
  hold(edit voyage, :taut, 1)
  for _ in 0..300 {
    hold(edit voyage, :slack, 1)
    var tugged = copy voyage
    hold(edit tugged, :taut, 1)
    hold(edit tugged, :slack, 420)
    expect voyage.cue() == if tugged.bath.spilled > 0 { :risky } else { :ready }
    cues.add(voyage.cue())
  }

  expect cues.has(:risky) and cues.has(:ready)
}

// The cups that go in the next 1.4 seconds. Holding the line for no ticks is waiting.
fn cups_lost(take voyage: Voyage, ticks_held: Int) -> Int {
  before = voyage.bath.remaining
  hold(edit voyage, :taut, ticks_held)
  hold(edit voyage, :slack, 84 - ticks_held)
  before - voyage.bath.remaining
}

fn just_let_go(kite_ticks: Int, ticks_held: Int) -> Voyage {
  var voyage = Voyage(Course.morning.bay(), kite_ticks: kite_ticks)
  hold(edit voyage, :taut, ticks_held)
  hold(edit voyage, :slack, 6)
  voyage
}

test "near a shore, a tug isn't called safe if it's bound to spill and waiting wouldn't" {
  voyage = just_let_go(60, 336)
  for ticks_held in 1..=84 { expect cups_lost(voyage, ticks_held) >= 24 }

  expect cups_lost(voyage, 0) == 0 and voyage.cue() == :risky
}

test "near a shore, the player isn't told to wait if any tug would save the bath" {
  (kite_ticks, first_hold, waiting) = each((132, 624, 31), (0, 678, 12))
  voyage = just_let_go(kite_ticks, first_hold)
  for ticks_held in 1..=84 { expect cups_lost(voyage, ticks_held) == 0 }

  expect cups_lost(voyage, 0) == waiting and voyage.cue() == :ready
}

test "it's too late if waiting and every hold would spill, whichever loses less" {
  (kite_ticks, ticks_held, waiting, least, most) = each((0, 660, 2, 18, 21), (60, 354, 44, 16, 16))
  voyage = just_let_go(kite_ticks, ticks_held)
  losses = List.filled_by(84, i => cups_lost(voyage, i + 1))
  expect losses.min() == least and losses.max() == most
  expect cups_lost(voyage, 0) == waiting and voyage.cue() == :too_late
}

test "a tug is called safe if a short one stays dry, though a long one would hit an island" {
  voyage = just_let_go(60, 288)
  expect cups_lost(voyage, 0) == 0 and cups_lost(voyage, 1) == 0
  expect cups_lost(voyage, 84) == 47 and voyage.cue() == :ready
}

test "wherever the line is let go, some tug bears out the cue" (course: Course, pulls: [u8; 8]) {
  set_time_limit(2m)
  var voyage = Voyage(course.bay()), turn = 0
  while voyage.stage != :arrived {
    hold(edit voyage, :taut, 30 + Int(pulls[turn % 8]))
    hold(edit voyage, :slack, 6)
    turn += 1
    holds = List.filled_by(84, i => i + 1)
    has_dry_hold = holds.any(ticks => cups_lost(voyage, ticks) == 0)
    cue = voyage.cue()
    expect (cue == :too_late) == (cups_lost(voyage, 0) > 0 and not has_dry_hold)
    if cue == :ready { expect has_dry_hold }
    if cue == :risky { expect holds.any(ticks => cups_lost(voyage, ticks) > 0) }
  }
}

test "the warning goes by the water that's really there" {
  (cups, cue, lost) = each((433, Cue.ready, 0), (500, Cue.risky, 14))
  var voyage = Voyage(Course.narrows.bay(), cups: cups)
  hold(edit voyage, :taut, 30)
  hold(edit voyage, :slack, 60)
  expect voyage.cue() == cue
  hold(edit voyage, :taut, 84)
  expect voyage.bath.remaining == cups - lost
}
