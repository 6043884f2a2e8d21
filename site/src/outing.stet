// What a try counts toward. This has each way in which a single crossing and a tour's leg differ,
// so that game.stet needn't ask which it's playing.
import ./drawing/ghost { Ghost }
import ./rules/arrival { Arrival }
import ./rules/attempt { Attempt }
import ./rules/courses { Course }
import ./rules/goals { PersonalBest }
import ./rules/replay { Recording }
import ./rules/score { Score }
import ./rules/tour { Tour }
import ./rules/voyage { Voyage }
import ./saved
import ./touring

// The tour counts the leg from the moment of arrival, when its own course becomes the next one.
pub type Outing = crossing(course: Course) | leg(course: Course, tour: Tour)

// The leg that the saved tour has come to.
pub fn Outing.next_leg() -> Outing { :leg(saved.tour.course(), saved.tour) }

pub fn Outing.course(self) -> Course {
  match self {
    :crossing(course) | :leg(course, _) => course
  }
}

// What starting over leads to. On a tour that's the next leg, if this one has arrived.
pub fn Outing.again(self) -> Outing {
  match self {
    :crossing(course) => :crossing(course)
    :leg(_, _) => Outing.next_leg()
  }
}

pub fn Outing.new_attempt<Extras>(self) -> Attempt<Extras> {
  match self {
    :crossing(course) => Attempt(Voyage(course.bay()))
    :leg(_, tour) => Attempt(tour.moor(), is_on_tour: true)
  }
}

// On a tour, the race is about the water too, so the ghost shows what it has left.
pub fn Outing.new_ghost(self) -> Ghost? {
  match self {
    :crossing(course) => Ghost(course, try saved.logbook.best(course))
    :leg(course, _) => Ghost(course, try saved.best_tour.leg(course), shows_cups: true)
  }
}

pub fn Outing.personal_best(self) -> PersonalBest {
  match self {
    :crossing(course) => saved.logbook.personal_best(course)
    :leg(_, _) => saved.best_tour.personal_best()
  }
}

// Only a tour keeps anything of a try that's under way. This fails as `touring.save_progress` does.
pub fn Outing.save_progress(self, voyage: Voyage, recording: Recording) -> Outing {
  match self {
    :crossing(course) => :crossing(course)
    :leg(course, tour) => :leg(course, touring.save_progress(tour, voyage, recording))
  }
}

// The ducks for having just arrived with this score. A tour has none until its last leg.
pub fn Outing.ducks_won(self, score: Score) -> Int {
  match self {
    :crossing(course) => course.ducks_for(score)
    :leg(_, tour) => tour.ducks()
  }
}

// Saves the crossing or the finished tour if it's a new best, and returns whether it is.
pub fn Outing.log(self, arrival: Arrival) -> Bool {
  match self {
    :crossing(course) => saved.log_crossing(course, arrival)
    :leg(_, tour) => tour.is_finished() and saved.log_tour(tour)
  }
}
