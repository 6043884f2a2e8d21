// What the browser keeps between visits.
import storage
import ./rules/arrival { Arrival }
import ./rules/courses { Course }
import ./rules/logbook { Logbook, read_logbook }
import ./rules/tour { BestTour, Tour, read_best, read_unfinished }

live logbook_slot = storage.slot("bathtub-logbook", Logbook(), from_text: read_logbook)
pub live logbook = @logbook_slot.value

// Returns whether it's a new best.
pub fn log_crossing(course: Course, arrival: Arrival) -> Bool {
  @logbook_slot.change(it => it.add(course, arrival))
}

const tour_key = "bathtub-tour"

// The usual notice of a failed save would cover the button at every spill.
live tour_slot = storage.slot(tour_key, Tour(), from_text: read_unfinished, shows_notice: false)
pub live is_tour_unsaved = @tour_slot.has_failed

// The unfinished tour, or a new one if there's none.
pub live tour = @tour_slot.value

// Returns false, and saves nothing, if another tab has changed the tour since it was `seen`.
pub fn replace_tour(seen: Tour, latest: Tour) -> Bool {
  was_saved = not @is_tour_unsaved
  is_replaced = @tour_slot.change(it => {
    if it != seen { return false }

    it = if latest.is_finished() { Tour() } else { latest }
    true
  })

  // A reload would open on the last save that worked, and give back the cups spilled since.
  if was_saved and @is_tour_unsaved { _ = Storage.set(:local, tour_key, none) }

  // `change` takes that removal for another tab's work, and would never save over it.
  if not was_saved and Storage.get(:local, tour_key) is none { @tour_slot.set(@tour) }

  is_replaced
}

// This has a slot of its own, so that damage to the unfinished tour can't cost it.
live best_tour_slot = storage.slot("bathtub-best-tour", BestTour(), from_text: read_best)
pub live best_tour = @best_tour_slot.value

// Returns whether it's a new best.
pub fn log_tour(finished: Tour) -> Bool { @best_tour_slot.change(it => it.add(finished)) }

live mute_slot = storage.slot("bathtub-muted", false)
pub live is_muted = @mute_slot.value

pub fn toggle_sound() { @mute_slot.set(not @is_muted) }
