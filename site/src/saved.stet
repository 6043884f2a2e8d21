// What the browser keeps between visits.
import storage
import ./rules/courses { Course }
import ./rules/logbook { Entry, Logbook }
import ./rules/tour { BestTour, Tour }

live logbook_slot = storage.slot("bathtub-logbook", Logbook())
pub live logbook = @logbook_slot.value

// Returns whether it's a new best.
pub fn log_crossing(course: Course, entry: Entry) -> Bool {
  @logbook_slot.change(it => it.add(course, entry))
}

live tour_slot = storage.slot("bathtub-tour", Tour())

// The unfinished tour, or a new one if there's none.
pub live tour = @tour_slot.value

// Returns false, and saves nothing, if another tab has changed the tour since it was `seen`.
pub fn replace_tour(seen: Tour, latest: Tour) -> Bool {
  @tour_slot.change(it => {
    if it != seen { return false }

    it = if latest.is_finished() { Tour() } else { latest }
    true
  })
}

// This has a slot of its own, so that damage to the unfinished tour can't cost it.
live best_tour_slot = storage.slot("bathtub-best-tour", BestTour())
pub live best_tour = @best_tour_slot.value

// Returns whether it's a new best.
pub fn log_tour(finished: Tour) -> Bool { @best_tour_slot.change(it => it.add(finished)) }

live mute_slot = storage.slot("bathtub-muted", false)
pub live is_muted = @mute_slot.value

pub fn toggle_sound() { @mute_slot.set(not @is_muted) }
