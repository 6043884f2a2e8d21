import ./kite { Line }
import ./sailing { held_through, hold_on, replayed }
import ./score { Score, clock_text }

fn spills(tour: Tour) -> List<Int> { List.filled_by(5, leg => Int(tour.spilled_on(leg))) }
fn points(tour: Tour) -> List<Int> { tour.legs.map(leg => leg.score.points()) }

test "the second leg moors at Loofah Narrows, with what the first left" {
  tour = held_through(1)
  expect tour.course() == :narrows and tour.total() == 1732
  expect tour.moor().bath.remaining == 433 and tour.moor().bath.spilled == 67
}

test "holding through all five legs scores 7,262" {
  tour = held_through(5)
  expect tour.legs.map(leg => clock_text(leg.score.ticks))
    == ["46.7 s", "41.2 s", "51.5 s", "46.2 s", "54.3 s"]
  expect spills(tour) == [67, 84, 55, 67, 0] and tour.cups == 227
  expect points(tour) == [1732, 1674, 1358, 1330, 1168]
  expect tour.is_finished() and tour.total() == 7262
}

test "cups that are saved on the first leg score again at every beach" {
  expect points(held_through(5, ticks_waited: 6)) == [2012, 1692, 1366, 1334, 1172]
}

test "the cups of an abandoned try count as spilled on its leg" {
  var tour = held_through(1)
  hold_on(edit tour, ticks_held: 900)
  expect tour.cups == 420 and tour.total() == 1732 and spills(tour) == [67, 13, 0, 0, 0]
  hold_on(edit tour)
  expect tour.cups == 345 and tour.total() == 3398 and spills(tour) == [67, 88, 0, 0, 0]
}

test "abandoning the first leg leaves a new tour" {
  var tour = Tour()
  hold_on(edit tour, ticks_held: 2700)
  expect tour == Tour()
}

test "however it's sailed and restarted, a tour counts each spill and leg once, and replays" (
  tries: [[u8; 6]; 10],
) {
  var tour = Tour(), spilled = List.filled(5, 0), total = 0
  for i, spells in tries {
    // Each leg has a try that's abandoned, and then one that goes on to the beach.
    (leg, is_abandoned) = (i / 2, i % 2 == 0)
    if leg == 0 { spilled[0] = 0 }

    var lines: List<Line> = [:taut]
    for spell, ticks in spells {
      lines.grow_by(ticks, if spell % 2 == 0 { :slack } else { :taut })
    }

    var voyage = tour.moor(), recording = Recording {}
    expect voyage.bath.remaining == 500 - spilled.sum() and voyage.bay == Course.all[leg].bay()
    while voyage.stage != :arrived and not (is_abandoned and voyage.ticks == lines.size) {
      line = lines.get(voyage.ticks) else :taut
      recording.note(voyage, line)
      spilled[leg] += voyage.advance(line).spill.total()
      tour.follow(voyage, recording)
    }

    if not is_abandoned {
      total += 2 * (500 - spilled.sum()) + 2 * max(900 - voyage.ticks / 6, 0)
    }

    expect tour.total() == total
    if i > 0 {
      expect spills(tour) == spilled and tour.cups == 500 - spilled.sum()
    }
  }

  var best = BestTour()
  expect best.add(tour) and read_best(json.encode(best)) == best
  expect replayed_total(tour) == total
}

fn replayed_total(tour: Tour) -> Int {
  Course.all.sum(course => replayed(course, tour.legs[Int(course)].recording).score().points())
}

test "the best tour is the first, until one has a higher total" {
  var best = BestTour()
  expect best.personal_best().ducks() == 0
    and best.add(held_through(5))
    and best.personal_best().ducks() == 1
  expect not best.add(totaling(7262)) and not best.add(totaling(7260))
  expect best.tour == held_through(5)
  expect best.add(held_through(5, ticks_waited: 6)) and best.tour?.total() == 7576
}

test "a total that's exactly the mark earns the duck, and an unfinished tour earns none" {
  expect [8398, 8400, 9398, 9400].map(total => totaling(total).ducks()) == [1, 2, 2, 3]
  expect held_through(4).ducks() == 0
}

// No leg spills. Four are worth about a fifth of the total each, and the last makes up the rest.
fn totaling(total: Int) -> Tour {
  usual = total / 10 * 2
  legs = [usual, usual, usual, usual, total - 4 * usual].map(worth => {
    Arrival { score: Score { ticks: 3 * (2800 - worth), cups: 500 }, recording: Recording {} }
  })

  Tour { legs, cups: 500 }
}

expect totaling(7262).total() == 7262

test "an unfinished tour reads back as it was saved, and a finished one doesn't" {
  tour = held_through(each(0..=5))
  expect read_unfinished(json.encode(tour)) == if tour.is_finished() { none } else { some(tour) }
}

test "a damaged tour is ignored" {
  (sound, damaged) = each(
    (`],"cups":349`, `],"cups":350`),
    (`],"cups":349`, `],"cups":-1`),
    (`],"cups":349`, `]`),
    (`"ticks":2802`, `"ticks":2801`),
    (`"ticks":2802`, `"ticks":2803`),
    (`"ticks":2802`, `"ticks":0`),
    (`"ticks":2802`, `"ticks":1000000000000000`),
    (`2802,"cups":433`, `2802,"cups":434`),
    (`[0],"cups":433`, `[0],"cups":434`),
    (`[0],"cups":500`, `[0],"cups":499`),
    (`[0]`, `[]`),
    (`}]`, ""),
  )

  expect read_unfinished(json.encode(held_through(2)).replace(sound, damaged)) is none
}

expect read_unfinished(`{"legs": [], "cups": 499}`) is none

test "a best tour is ignored if it's unfinished, or doesn't replay to its total" {
  saved = "\{\"tour\": {json.encode(held_through(5))}\}"
  expect read_best(saved)?.tour == held_through(5)
  expect read_best(saved.replace("2802", "2700")) is none
  expect read_best("\{\"tour\": {json.encode(held_through(4))}\}") is none
}

test "a leg that drifted for an hour still reads back" {
  var tour = Tour(), voyage = Tour().moor(), recording = Recording {}
  while voyage.stage != :arrived {
    line: Line = if 0 < voyage.ticks < 216_000 { :slack } else { :taut }
    recording.note(voyage, line)
    _ = voyage.advance(line)
  }

  tour.follow(voyage, recording)
  expect read_unfinished(json.encode(tour)) == tour
}
