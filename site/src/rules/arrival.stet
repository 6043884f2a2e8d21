import json { Json }
import ./replay { Recording }
import ./score { Score }

// A try that reached the beach, with enough to play it again. A course's best is one of these, and
// so is each finished leg of a tour.
pub data Arrival { score: Score, recording: Recording }
pub Arrival is Json
