// The tub that races the player, by replaying their best crossing or their best tour's leg. It
// doesn't affect the rules.
import ../rules/arrival { Arrival }
import ../rules/bath { Cups }
import ../rules/courses { Course }
import ../rules/replay { Replay }
import ./pose { Pose }

pub type Ghost { pub readonly replay: Replay, pub readonly pose: Pose = Pose {}, shows_cups: Bool }

pub fn Ghost.new(course: Course, best: Arrival, shows_cups: Bool = false) -> Ghost {
  Ghost { replay: Replay(course.bay(), best.recording), shows_cups }
}

// What's left in its bath, if it shows that.
pub fn Ghost.cups(self) -> Cups? {
  if @shows_cups { @replay.voyage.bath.remaining } else { none }
}

// Plays one tick.
pub fn Ghost.advance(edit self) { @replay.advance() }

pub fn Ghost.update_pose(edit self, seconds: F64, since_tick: F64) {
  @pose.follow(@replay.voyage, seconds, since_tick)
}
