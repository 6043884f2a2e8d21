// Keeps the tour that's being played in step with the saved one, which other tabs can change too.
import ./game
import ./rules/replay { Recording }
import ./rules/tour { Tour }
import ./rules/voyage { Voyage }
import ./saved

// Another tab has changed the saved tour, and this one hadn't yet heard.
pub data Overtaken {}

// Counts a try's spills and its arrival, saves them, and returns the tour as it now stands. If it
// fails with Overtaken, it has saved nothing.
pub fn save_progress(seen: Tour, voyage: Voyage, recording: Recording) -> Tour {
  var latest = seen
  latest.follow(voyage, recording)
  if latest == seen { return latest }

  is_replaced = saved.replace_tour(seen, latest)
  if not is_replaced { fail Overtaken {} }

  latest
}

// If another tab has moved the tour on since it was `seen`, it isn't given up.
pub fn give_up(seen: Tour) {
  _ = saved.replace_tour(seen, Tour())
  game.moor_on_tour()
}

task open_on_unfinished_tour {
  if saved.tour.has_begun() { game.moor_on_tour() }
}

// A finished tour is no longer the saved one, so its result stays up.
task follow_other_tabs {
  restart on saved.tour

  if game.outing is :leg(_, tour) and not tour.is_finished() and tour != saved.tour {
    game.moor_on_tour()
  }
}
