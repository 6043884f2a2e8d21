import ../rules/bath { Cups }
import ../rules/courses { Course }
import ../rules/voyage { Cue, Voyage }
import ./pose { Pose }
import ./splashes { Splashes }

// All that the pictures show at one moment.
pub data Frame {
  course: Course,
  voyage: read Voyage,
  cue: Cue,
  pose: Pose,
  // The tub that's replaying the player's best crossing.
  ghost: Pose?,
  // What's left in it, if it's on a tour.
  ghost_cups: Cups?,
  splashes: read Splashes,
  seconds: F64,
}
