import ./bath { Cups }
import ./bay { half_width }
import ./kite { Line }
import ./sailing { hold }
import ./tour { tour_marks }
import ./tub { tub_radius }
import ./voyage { Voyage }

const tub_width = 2.0 * tub_radius

test "no shore forms a pocket with another, or with a rope" {
  islands = each(Course.all).bay().islands
  for i, one in islands {
    across = one.center.x.abs()
    expect across >= half_width or across + one.radius + tub_width < half_width
    for other in islands[..i] {
      expect one.distance_to(other.center) - other.radius > tub_width
    }
  }
}

fn is_afloat(voyage: Voyage) -> Bool {
  place = voyage.tub.position
  place.x.abs() < half_width
    and voyage.bay.islands.all(shore => shore.distance_to(place) > tub_radius - 0.2)
}

test "however it's steered, the tub stays afloat and can still arrive" (
  course: Course,
  spells: [u8; 16],
) {
  var voyage = Voyage(course.bay())
  for i, ticks in spells {
    hold(edit voyage, if i % 2 == 0 { :slack } else { :taut }, ticks)
    expect is_afloat(voyage)
  }

  while voyage.stage != :arrived and voyage.ticks < 12_000 {
    hold(edit voyage, :taut, 10)
    expect is_afloat(voyage)
  }

  expect voyage.stage == :arrived
}

test "at every tick the tub is afloat, and on a slack line it's no faster than it was" (
  course: Course,
  spells: [u8; 40],
) {
  var voyage = Voyage(course.bay())
  for i, ticks in spells {
    line: Line = if i % 2 == 0 { :slack } else { :taut }

    // The pulls last a second or more, so that the tub gets among the islands.
    for _ in 0..Int(ticks) + if line == :taut { 60 } else { 0 } {
      speed = voyage.tub.velocity.length()
      _ = voyage.advance(line)
      expect is_afloat(voyage)
      expect line == :taut or voyage.tub.velocity.length() <= speed
    }
  }
}

// Searches for a good crossing, with hands no quicker than a person's: it changes the line at most
// three times a second.
fn well_played(course: Course, cups: Cups = 500) -> Score {
  var hopefuls = [0, 120].map(launch => Voyage(course.bay(), kite_ticks: launch, cups: cups))
  while hopefuls[0].stage != :arrived {
    var tried = List<Voyage>()
    for hopeful in hopefuls {
      for line in Line.all {
        var voyage = copy hopeful
        hold(edit voyage, line, 20)
        if voyage.stage != :moored { tried.push(voyage) }
      }
    }

    hopefuls = best_in_each_lane(tried)
  }

  hopefuls[0].score()
}

fn best_in_each_lane(take voyages: List<Voyage>) -> List<Voyage> {
  voyages.sort_by(voyage => -promise(voyage))
  var lanes = Set<(Int, Line)>(), best = List<Voyage>()
  for voyage in take voyages {
    lane = (voyage.tub.position.x.to_int_clamped(), voyage.line)
    if not lanes.has(lane) { best.push(voyage) }
    lanes.add(lane)
  }

  best
}

fn promise(voyage: Voyage) -> Int {
  reach = voyage.tub.position.y + voyage.tub.velocity.y * 0.7
  (reach * 100.0).to_int_clamped() + voyage.score().points() * 25
}

fn never_letting_go(course: Course, kite_ticks: Int, cups: Cups = 500) -> Score {
  var voyage = Voyage(course.bay(), kite_ticks: kite_ticks, cups: cups)
  while voyage.stage != :arrived { _ = voyage.advance(:taut) }

  voyage.score()
}

test "three ducks can be won on every course" {
  course = each(Course.all)
  expect course.ducks_for(well_played(course)) == 3
}

test "never letting go doesn't win three ducks" {
  course = each(Course.all)
  for launch in 0..course.bay().ticks_per_eight {
    expect course.ducks_for(never_letting_go(course, launch)) < 3
  }
}

// README.md gives this as a first crossing.
test "holding from any moment crosses Morning Dip in under a minute, with at least 280 cups" {
  for launch in 0..Course.morning.bay().ticks_per_eight {
    score = never_letting_go(:morning, launch)
    expect score.ticks < 3600 and score.cups >= 280 and Course.morning.ducks_for(score) >= 1
  }
}

test "three ducks can be won on the tour" {
  var cups: Cups = 500, total = 0
  for course in Course.all {
    score = well_played(course, cups: cups)
    cups = score.cups
    total += score.points()
  }

  expect total >= tour_marks.three_ducks
}

// A leg's time doesn't depend on its water, and no later leg arrives with more than the first did.
// So this is at least the total of any such tour, whenever each leg sets off or starts over.
test "never letting go doesn't win the tour's three ducks" {
  var most_cups = 0, highest_total = 0
  for course in Course.all {
    scores =
      List.filled_by(course.bay().ticks_per_eight, launch => never_letting_go(course, launch))
    var highest = 0
    for launch, score in scores {
      expect never_letting_go(course, launch, cups: 200).ticks == score.ticks
      if course == :morning { most_cups = max(most_cups, score.cups) }

      cups: Int = if course == :morning { score.cups } else { most_cups }
      highest = max(highest, score.time_points() + 2 * cups)
    }

    highest_total += highest
  }

  expect highest_total < tour_marks.three_ducks
}

test "a score that's exactly the mark earns the duck" {
  // Thirty seconds are worth 1,200 points.
  ducks = [349, 350, 449, 450].map(cups => Course.morning.ducks_for(Score { ticks: 1800, cups }))
  expect ducks == [1, 2, 2, 3]
}

expect Course.morning.next() == :narrows and Course.midnight.next() is none
