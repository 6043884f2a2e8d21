// The crossing that's being played, and the loop that runs it.
import ./drawing/ghost { Ghost }
import ./drawing/pose { Pose }
import ./drawing/splashes { Splashes }
import ./holding
import ./pause
import ./rules/arrival { Arrival }
import ./rules/attempt { Attempt }
import ./rules/courses { Course }
import ./rules/tour { Tour }
import ./rules/tub { tick_seconds }
import ./rules/voyage { Voyage }
import ./saved
import ./sound

// After a longer gap between frames, the game slows down instead of jumping ahead.
const longest_frame_seconds = 0.25

// The tub glides in to the beach for this long before the result covers it.
const seconds_before_result = 1.2

// What goes back with the voyage in a rewind.
data Sights { pose: Pose, ghost: Ghost? }

pub var course = Course.morning

// The tour that this crossing is a leg of. It counts the leg from the moment of arrival.
pub var tour: Tour? = none

pub var pose = Pose {}
pub var ghost: Ghost? = none
pub var splashes = Splashes {}
pub var seconds_shown = 0.0
pub var is_new_best = false

var attempt: Attempt<Sights> = Attempt(Voyage(Course.morning.bay()))
var seconds_ashore = 0.0
var unplayed_seconds = 0.0

pub live voyage = @attempt.voyage
pub live stage = @voyage.stage
pub live shows_result = @seconds_ashore >= seconds_before_result
pub live can_rewind = @attempt.can_rewind()
pub live cue = @voyage.cue()

pub live personal_best = if @tour is none {
  saved.logbook.personal_best(@course)
} else {
  saved.best_tour.personal_best()
}

// The race is fair. The ghost sets off with the player, on the same bay, and keeps the same time.
tested claim if @ghost?.replay.voyage is some(ghost) {
  @stage != :moored
    and ghost.bay == @voyage.bay
    and (ghost.ticks == @voyage.ticks or ghost.stage == :arrived or @stage == :arrived)
}

// A tour has the very water that's in the tub, and has counted this leg exactly if it has arrived.
tested claim if @tour is some(tour) {
  (tour.cups == @voyage.bath.remaining or not tour.has_begun())
    and tour.legs.size == Int(@course) + if @stage == :arrived { 1 } else { 0 }
}

// Abandons any crossing, and waits at the start of this course with a full bath.
pub fn moor_at(chosen: Course) {
  @tour = none
  moor(chosen, Voyage(chosen.bay()))
}

// Abandons any crossing, and waits where the saved tour stands.
pub fn moor_on_tour() {
  @tour = saved.tour
  moor(saved.tour.course(), saved.tour.moor())
}

// If another tab has moved the tour on since it was `seen`, it isn't given up.
pub fn give_up(seen: Tour) {
  _ = saved.replace_tour(seen, Tour())
  moor_on_tour()
}

task open_on_unfinished_tour {
  if saved.tour.has_begun() { moor_on_tour() }
}

// A finished tour is no longer the saved one, so its result stays up.
task follow_other_tabs {
  restart on saved.tour

  if @tour is some(tour) and not tour.is_finished() and tour != saved.tour { moor_on_tour() }
}

fn moor(chosen: Course, take moored: Voyage) {
  @course = chosen
  @attempt = Attempt(moored, is_on_tour: @tour is not none)
  @pose = Pose {}
  @ghost = none
  @splashes = Splashes {}
  holding.let_go_of_everything()
  pause.end()
  @seconds_ashore = 0.0
}

// On a tour, this goes on to the next leg if this one has arrived.
pub fn start_over() {
  if @tour is none { moor_at(@course) } else { moor_on_tour() }
}

pub fn rewind() {
  sights = @attempt.rewind() else return
  @pose = sights.pose
  @ghost = sights.ghost
  @splashes = Splashes {}
  holding.forget_taps()
  pause.end()
  follow_voyages(0.0)
}

task play {
  run while not pause.is_on

  var last_frame = await Window.next_frame()
  loop {
    now = await Window.next_frame()
    play_frame(min((now - last_frame) / 1000.0, longest_frame_seconds))
    last_frame = now
  }
}

// The rules run in ticks of one length, so a crossing plays the same at any frame rate.
fn play_frame(seconds: F64) {
  if @stage == :arrived { @seconds_ashore += seconds }

  @seconds_shown += seconds
  @unplayed_seconds += seconds
  while @unplayed_seconds >= tick_seconds {
    @unplayed_seconds -= tick_seconds
    play_tick()
  }

  follow_voyages(seconds)
}

fn follow_voyages(seconds: F64) {
  @pose.follow(@voyage, seconds, @unplayed_seconds)
  if edit @ghost is some(ghost) { ghost.update_pose(seconds, @unplayed_seconds) }
}

fn play_tick() {
  (line, stage_before) = (holding.next_line(), @stage)
  events = @attempt.advance(line, Sights { pose: @pose, ghost: @ghost })
  @splashes.advance(@voyage, events, @pose.ahead())
  sound.play_events(events)
  is_news = @stage != stage_before or events.spill.total() > 0
  if is_news and not keep_tour() { return moor_on_tour() }

  if @stage != stage_before {
    if @stage == :arrived { arrive() } else { cast_off() }
  }

  if edit @ghost is some(ghost) { ghost.advance() }
}

// On a tour, the race is about the water too, so the ghost shows what it has left.
fn cast_off() {
  best = if @tour is none { saved.logbook.best(@course) } else { saved.best_tour.leg(@course) }
  @ghost = Ghost(@course, best else return, shows_cups: @tour is not none)
}

fn arrive() {
  if @tour is some(tour) {
    sound.play_fanfare(tour.ducks())
    @is_new_best = tour.is_finished() and saved.log_tour(tour)
    return
  }

  score = @voyage.score()
  sound.play_fanfare(@course.ducks_for(score))
  @is_new_best = saved.log_crossing(@course, Arrival { score, recording: @attempt.recording })
}

// Each spill is saved at once, so that leaving the page can't bring its cups back. Returns false if
// another tab has changed the tour, and this one hadn't yet heard.
fn keep_tour() -> Bool {
  seen = @tour else return true
  var latest = seen
  latest.follow(@voyage, @attempt.recording)
  if latest != seen and not saved.replace_tour(seen, latest) { return false }

  @tour = latest
  true
}
