// One try at a crossing, which records its tugs and can be rewound once.
import ./kite { Line }
import ./replay { Recording }
import ./tub { ticks_per_second }
import ./voyage { Events, Voyage }

pub const rewind_seconds = 5
const rewind_ticks = rewind_seconds * ticks_per_second

// How a try stood before one of its ticks. The extras are whatever else has to go back with it.
type Snapshot<Extras> { voyage: Voyage, recording: Recording, extras: Extras }

pub type Attempt<Extras> {
  pub readonly voyage: Voyage,
  pub readonly recording: Recording = Recording {},
  is_on_tour: Bool,
  has_rewound: Bool = false,
  // There's one for each of the latest ticks under way, and the oldest is first.
  past: Deque<Snapshot<Extras>> = Deque(),
}

pub fn Attempt.new(take moored: Voyage, is_on_tour: Bool = false) -> Attempt<Extras> {
  require moored.stage == :moored and moored.ticks == 0

  Attempt { voyage: moored, is_on_tour }
}

// Plays one tick. A rewind to just before it would return these extras.
pub fn Attempt.advance(edit self, line: Line, take extras: Extras) -> Events {
  if @voyage.stage == :under_way and not @has_rewound {
    if @past.size == rewind_ticks { _ = @past.pop_front() }
    @past.push_back(Snapshot { voyage: @voyage, recording: @recording, extras })
  }

  @recording.note(@voyage, line)
  @voyage.advance(line)
}

pub fn Attempt.can_rewind(self) -> Bool {
  if @has_rewound or @voyage.stage != :under_way or @voyage.ticks <= rewind_ticks { return false }

  // A tour's bath never gains a cup, so there a spill can't be undone.
  not @is_on_tour or @past[0].voyage.bath.remaining == @voyage.bath.remaining
}

// Returns the extras of the tick that it went back to, or none if there's no rewind to be had.
pub fn Attempt.rewind(edit self) -> Extras? {
  if not @can_rewind() { return none }

  Snapshot { voyage, recording, extras } = @past.remove(0)
  @voyage = voyage
  @recording = recording
  @has_rewound = true
  @past.clear()
  extras
}
