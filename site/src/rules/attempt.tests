import ./bath { Cups }
import ./courses { Course }
import ./sailing { held_through }
import ./score { clock_text }
import ./tour { Tour }

// These tests' extras are the clock's ticks.
fn morning_dip() -> Attempt<Int> { Attempt(Voyage(Course.morning.bay())) }
fn next_leg(tour: Tour) -> Attempt<Int> { Attempt(tour.moor(), is_on_tour: true) }

fn play(edit attempt: Attempt<Int>, line: Line, ticks: Int) {
  for _ in 0..ticks { _ = attempt.advance(line, attempt.voyage.ticks) }
}

fn hold_to_beach(edit attempt: Attempt<Int>) {
  while attempt.voyage.stage != :arrived { play(edit attempt, :taut, 1) }
}

fn figures(attempt: Attempt<Int>) -> Text {
  voyage = attempt.voyage
  "{clock_text(voyage.ticks)}, {voyage.meters_to_go()} m, {voyage.bath.remaining} cups"
}

fn expect_no_rewind(attempt: Attempt<Int>) {
  var after = copy attempt
  expect not attempt.can_rewind() and after.rewind() is none and after == attempt
}

test "holding on across a rewind is no new tug, and scores as with no rewind" {
  var attempt = morning_dip()
  play(edit attempt, :taut, 840)
  expect figures(attempt) == "14.0 s, 82 m, 433 cups"
  expect attempt.rewind() == 540 and figures(attempt) == "9.0 s, 100 m, 500 cups"
  expect attempt.advance(:taut, 540).tug == 0
  hold_to_beach(edit attempt)
  expect figures(attempt) == "46.7 s, 0 m, 433 cups" and attempt.voyage.score().points() == 1732
  expect attempt.recording.changes == [0]
}

test "a rewound crossing can do better, and its recording has only the tugs that were kept" {
  var attempt = morning_dip()
  play(edit attempt, :taut, 839)
  play(edit attempt, :slack, 1)
  expect attempt.rewind() == 540
  play(edit attempt, :slack, 90)
  hold_to_beach(edit attempt)
  expect figures(attempt) == "31.4 s, 0 m, 425 cups" and attempt.voyage.score().points() == 2022
  expect attempt.recording.changes == [0, 540, 630]
}

test "a rewind needs more than five seconds on the clock, however long the tub was moored" {
  var attempt = morning_dip()
  play(edit attempt, :slack, each(0, 400))
  expect_no_rewind(attempt)
  play(edit attempt, :taut, 300)
  expect_no_rewind(attempt)
  play(edit attempt, :taut, 1)
  expect attempt.rewind() == 1 and attempt.voyage.stage == :under_way
}

test "a try has only one rewind" {
  var attempt = morning_dip()
  play(edit attempt, :taut, 360)
  expect attempt.rewind() == 60 and figures(attempt) == "1.0 s, 137 m, 500 cups"
  play(edit attempt, :taut, each(0, 300, 420, 2000))
  expect_no_rewind(attempt)
}

test "there's a rewind on the last tick before the beach, and none at it" {
  var attempt = morning_dip()
  play(edit attempt, :taut, 2801)
  expect attempt.can_rewind()
  play(edit attempt, :taut, each(1, 100))
  expect attempt.voyage.stage == :arrived
  expect_no_rewind(attempt)
}

test "a tour's leg rewinds with the water that it has" {
  var tour = held_through(1), attempt = next_leg(tour)
  play(edit attempt, :taut, 540)
  expect figures(attempt) == "9.0 s, 141 m, 433 cups"
  expect attempt.rewind() == 240 and figures(attempt) == "4.0 s, 159 m, 433 cups"
  hold_to_beach(edit attempt)
  tour.follow(attempt.voyage, attempt.recording)
  expect tour == held_through(2) and tour.total() == 3406
}

test "on any leg, the rewind is gone from a spill's first cup until five seconds after its last" {
  var attempt = next_leg(held_through(each(0..4)))
  cups = attempt.voyage.bath.remaining
  while attempt.voyage.bath.remaining == cups {
    expect attempt.can_rewind() == (attempt.voyage.ticks > 300)
    play(edit attempt, :taut, 1)
  }

  var dry_ticks = 0
  while dry_ticks < 300 {
    expect_no_rewind(attempt)
    dry_ticks = if attempt.advance(:slack, 0).spill.total() > 0 { 0 } else { dry_ticks + 1 }
  }

  cups_left = attempt.voyage.bath.remaining
  expect attempt.rewind() is not none and attempt.voyage.bath.remaining == cups_left
}

// The model: a voyage that has only ever had these lines.
fn sailed(moored: Voyage, lines: [Line]) -> Voyage {
  var voyage = moored
  for line in lines { _ = voyage.advance(line) }

  voyage
}

test "wherever Z is pressed, a try is just what the lines that were kept would make it" (
  course: Course,
  cups: Cups,
  is_on_tour: Bool,
  spells: [(u8, Bool); 12],
) {
  moored = Voyage(course.bay(), cups: cups)
  var attempt: Attempt<Int> = Attempt(moored, is_on_tour: is_on_tour)
  var kept = List<Line>()
  var rewinds = 0
  for i, (ticks, presses_z) in spells {
    line: Line = if i % 2 == 0 { :slack } else { :taut }
    play(edit attempt, line, ticks)
    kept.grow_by(ticks, line)
    if not presses_z { continue }

    (now, then) = (sailed(moored, kept), sailed(moored, kept[..max(kept.size - 300, 0)]))
    gains_a_cup = is_on_tour and then.bath.remaining > now.bath.remaining
    if rewinds == 0 and now.ticks > 300 and now.stage != :arrived and not gains_a_cup {
      expect attempt.rewind() == now.ticks - 300 and attempt.voyage == then
      kept.truncate(kept.size - 300)
      rewinds += 1
    } else {
      expect_no_rewind(attempt)
    }
  }

  expect attempt.voyage == sailed(moored, kept)
  hold_to_beach(edit attempt)
  expect attempt.recording.bears_out(course.bay(), attempt.voyage.score())
}
