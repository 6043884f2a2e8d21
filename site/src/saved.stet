// What the browser keeps between visits.
import storage
import ./rules/courses { Course }
import ./rules/logbook { Entry, Logbook }
import ./rules/tour { Tour }

live logbook_slot = storage.slot("bathtub-logbook", Logbook())
pub live logbook = @logbook_slot.value

// Returns whether it's a new best.
pub fn log_crossing(course: Course, entry: Entry) -> Bool {
  @logbook_slot.change(it => it.add(course, entry))
}

live tour_slot = storage.slot("bathtub-tour", Tour())

// The unfinished tour, or a new one if there's none.
pub live tour = @tour_slot.value

pub fn keep_tour(latest: Tour) { @tour_slot.set(if latest.is_finished() { Tour() } else { latest }) }

live mute_slot = storage.slot("bathtub-muted", false)
pub live is_muted = @mute_slot.value

pub fn toggle_sound() { @mute_slot.set(not @is_muted) }
