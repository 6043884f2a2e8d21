// What the browser keeps between visits.
import storage
import ./rules/courses { Course }
import ./rules/logbook { Entry, Logbook }

live logbook_slot = storage.slot("bathtub-logbook", Logbook())
pub live logbook = @logbook_slot.value

// Returns whether it's a new best.
pub fn log_crossing(course: Course, entry: Entry) -> Bool {
  @logbook_slot.change(it => it.add(course, entry))
}

live mute_slot = storage.slot("bathtub-muted", false)
pub live is_muted = @mute_slot.value

pub fn toggle_sound() { @mute_slot.set(not @is_muted) }
