// One try at a crossing, which records its tugs and can be rewound once.
import ./kite { Line }
import ./replay { Recording }
import ./tub { ticks_per_second }
import ./voyage { Events, Voyage }

part proved/play_and_rewind

pub const rewind_seconds = 5
const rewind_ticks = rewind_seconds * ticks_per_second

// How a try stood before one of its ticks. The extras are whatever else has to go back with it.
type Snapshot<Extras> { voyage: Voyage, recording: Recording, extras: Extras }

pub type Attempt<Extras> {
  pub readonly voyage: Voyage,
  pub readonly recording: Recording = Recording {},
  is_on_tour: Bool,
  has_rewound: Bool = false,
  // There's one for each of the latest ticks under way, and the oldest is first.
  past: List<Snapshot<Extras>> = [],
}
  claim (@voyage.stage == :moored) == (@voyage.ticks == 0)
  claim if @has_rewound {
    @past.is_empty()
  } else {
    @voyage.stage == :arrived or @past.size == min(max(@voyage.ticks - 1, 0), rewind_ticks)
  }
  claim every i in 0..@past.size {
    @past[i].voyage.stage == :under_way and @past[i].voyage.ticks == @voyage.ticks - @past.size + i
  }
  // The clock never goes back by more than five seconds, and only once.
  claim every method { @voyage.ticks >= old @voyage.ticks - 300 }
  claim every method {
    if @voyage.ticks < old @voyage.ticks { @has_rewound }
  }
  claim every method {
    if old @has_rewound { @has_rewound and @voyage.ticks >= old @voyage.ticks }
  }
  // On a tour, the bath never gains a cup.
  claim every method { @is_on_tour == old @is_on_tour }
  claim every method {
    if @is_on_tour { @voyage.bath.remaining <= old @voyage.bath.remaining }
  }

pub fn Attempt.new(take moored: Voyage, is_on_tour: Bool = false) -> Attempt<Extras> {
  require moored.stage == :moored and moored.ticks == 0
  claim identical(result.voyage, moored) and result.is_on_tour == is_on_tour
  claim not result.has_rewound

  Attempt { voyage: moored, is_on_tour }
}

// Plays one tick. A rewind to just before it would return these extras.
pub fn Attempt.advance(edit self, line: Line, take extras: Extras) -> Events {
  claim identical(@voyage, old @voyage.advanced(line)) and @has_rewound == old @has_rewound

  if @voyage.stage == :under_way and not @has_rewound {
    if @past.size == rewind_ticks { _ = @past.remove(0) }
    @past.push(Snapshot { voyage: @voyage, recording: @recording, extras })
  }

  @recording.note(@voyage, line)
  @voyage.advance(line)
}

pub fn Attempt.can_rewind(self) -> Bool {
  spec is_in_time = not @has_rewound and @voyage.stage != :arrived and @voyage.ticks > 300
  claim if @is_on_tour { is_in_time or not result } else { result == is_in_time }

  if @has_rewound or @voyage.stage != :under_way or @voyage.ticks <= rewind_ticks { return false }

  // A tour's bath never gains a cup, so there a spill can't be undone.
  not @is_on_tour or @past[0].voyage.bath.remaining == @voyage.bath.remaining
}

// Returns the extras of the tick that it went back to, or none if there's no rewind to be had.
pub fn Attempt.rewind(edit self) -> Extras? {
  claim (result is not none) == old @can_rewind()
  claim if result is none {
    identical(self, old self)
  } else {
    @voyage.ticks == old @voyage.ticks - 300 and @voyage.stage == :under_way
  }

  if not @can_rewind() { return none }

  Snapshot { voyage, recording, extras } = @past.remove(0)
  @voyage = voyage
  @recording = recording
  @has_rewound = true
  @past.clear()
  extras
}
