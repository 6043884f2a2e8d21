// The Grand Tour, which is every course in order on one bath.
import json { Json }
import ./arrival { Arrival }
import ./bath { Cups, starting_cups }
import ./courses { Course }
import ./goals { Marks, PersonalBest }
import ./replay { Recording }
import ./voyage { Voyage }

pub const leg_count = Course.all.size

pub const tour_marks = Marks { beach: "the last beach", two_ducks: 8400, three_ducks: 9400 }

pub type Tour {
  // The legs that are finished.
  pub readonly legs: List<Arrival>,
  // The cups that are left now, which may be partway through the next leg.
  pub readonly cups: Cups,
}
  claim @legs.size <= leg_count
  // The bath never gained a cup, during a leg, between two, or since the last.
  claim every leg in 0..@legs.size {
    @legs[leg].score.cups <= @legs[leg].recording.cups <= cups_before(@legs, leg)
  }
  claim @cups <= cups_before(@legs, @legs.size)
  // Each try at the first leg is a new tour, and nothing spills after the last.
  claim if @legs.first() is some(first) { first.recording.cups == 500 }
  claim if @legs.is_empty() or @legs.size == leg_count { @cups == cups_before(@legs, @legs.size) }
  // Nothing gives back a cup, or changes a leg that's finished.
  claim every method { @cups <= old @cups and @legs.starts_with(old @legs) }

pub Tour is Json

// The cups that reached the beach before this leg. Legs count from 0.
fn cups_before(legs: [Arrival], leg: Int) -> Cups {
  if leg == 0 { starting_cups } else { legs[leg - 1].score.cups }
}

pub fn Tour.new() -> Tour {
  claim result.legs.is_empty() and result.cups == 500 and result.total() == 0

  Tour { legs: [], cups: starting_cups }
}

pub fn Tour.has_begun(self) -> Bool { not @legs.is_empty() }

pub fn Tour.is_finished(self) -> Bool {
  claim result == (@legs.size == 5)

  @legs.size == leg_count
}

pub fn leg_title(course: Course) -> Text { "Leg {Int(course) + 1} of {leg_count}" }

// The course of the next leg.
pub fn Tour.course(self) -> Course {
  require not @is_finished()
  claim Int(result) == @legs.size

  Course.all[@legs.size]
}

// A try at the next leg. It gives back the time of any earlier try, but not the water.
pub fn Tour.moor(self) -> Voyage {
  require not @is_finished()
  claim result.stage == :moored and result.ticks == 0 and identical(result.bay, @course().bay())
  claim result.bath.remaining == @cups and result.bath.is_still()

  Voyage(@course().bay(), cups: @cups)
}

// Takes in how a try at the next leg stands. Call it when that spills, and once when it arrives.
pub fn Tour.follow(edit self, voyage: Voyage, recording: Recording) {
  require not @is_finished() and voyage.bath.remaining <= @cups
  require voyage.bath.remaining <= recording.cups <= cups_before(@legs, @legs.size)
  require @has_begun() or recording.cups == starting_cups

  claim if voyage.stage == :arrived {
    @legs == old @legs + [Arrival { score: voyage.score(), recording }]
      and @total() == old @total() + voyage.score().points()
  } else {
    @legs == old @legs
  }

  claim if @has_begun() { @cups == voyage.bath.remaining }

  if voyage.stage == :arrived { @legs.push(Arrival { score: voyage.score(), recording }) }
  if not @legs.is_empty() { @cups = voyage.bath.remaining }
}

pub fn Tour.total(self) -> Int { @legs.sum(leg => leg.score.points()) }

// This includes the cups that were lost in abandoned tries.
pub fn Tour.spilled_on(self, leg: Size) -> Cups {
  if leg > @legs.size { return 0 }

  cups_after = if leg < @legs.size { @legs[leg].score.cups } else { @cups }
  cups_before(@legs, leg) - cups_after
}

pub proof fn every_cup_is_counted(tour: Tour) {
  claim tour.spilled_on(0)
      + tour.spilled_on(1)
      + tour.spilled_on(2)
      + tour.spilled_on(3)
      + tour.spilled_on(4)
      + tour.cups
    == 500
}

pub fn Tour.ducks(self) -> Int {
  claim (result >= 1) == @is_finished() and 0 <= result <= 3
  claim (result >= 2) == (@is_finished() and @total() >= 8400)
  claim (result == 3) == (@is_finished() and @total() >= 9400)

  if @is_finished() { tour_marks.ducks_for(@total()) } else { 0 }
}

pub type BestTour { pub readonly tour: Tour? = none }
  claim if @tour is some(best) { best.is_finished() }

pub BestTour is Json

pub fn BestTour.new() -> BestTour { BestTour {} }

pub fn BestTour.personal_best(self) -> PersonalBest {
  claim result.ducks() == (@tour?.ducks() else 0)

  PersonalBest { points: @tour?.total(), marks: tour_marks }
}

pub fn BestTour.leg(self, course: Course) -> read Arrival? { (try @tour).legs[Int(course)] }

// Keeps the tour if it's the first, or has a higher total, and returns whether it did.
pub fn BestTour.add(edit self, finished: Tour) -> Bool {
  require finished.is_finished()
  claim result != (old @tour is some(best) and best.total() >= finished.total())
  claim if result { @tour == finished } else { identical(self, old self) }

  // A player never loses a point of their best, or a duck.
  claim if old @tour is some(earlier) { @tour is some(later) and later.total() >= earlier.total() }
  claim @personal_best().ducks() >= max(old @personal_best().ducks(), finished.ducks())

  if @tour is some(best) and best.total() >= finished.total() { return false }

  @tour = finished
  true
}

// Decoding a tour checks its type's claims. These two also refuse a leg that wasn't really sailed,
// since its points could displace a true best.
pub fn read_unfinished(text: Str) -> Tour? {
  claim if result is some(tour) { not tour.is_finished() and tour.is_borne_out() }

  tour = try json.try_decode<Tour>(text)
  if not tour.is_finished() and tour.is_borne_out() { tour } else { none }
}

pub fn read_best(text: Str) -> BestTour? {
  claim if result?.tour is some(tour) { tour.is_borne_out() }

  best = try json.try_decode<BestTour>(text)
  if best.tour is some(tour) and not tour.is_borne_out() { none } else { best }
}

pub fn Tour.is_borne_out(self) -> Bool {
  for i, leg in @legs {
    if not leg.recording.bears_out(Course.all[i].bay(), leg.score) { return false }
  }

  true
}
