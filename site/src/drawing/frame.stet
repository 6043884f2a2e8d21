import ../rules/courses { Course }
import ../rules/voyage { Cue, Voyage }
import ./ghost { Ghost }
import ./pose { Pose }
import ./splashes { Splashes }

// All that the pictures show at one moment.
pub data Frame {
  course: Course,
  voyage: read Voyage,
  cue: Cue,
  pose: Pose,
  ghost: read Ghost?,
  splashes: read Splashes,
  seconds: F64,
}
