// The try that's being played, from its mooring to the beach.
import ./drawing/ghost { Ghost }
import ./drawing/pose { Pose }
import ./drawing/splashes { Splashes }
import ./frame_loop
import ./holding
import ./outing { Outing }
import ./pause
import ./rules/arrival { Arrival }
import ./rules/attempt { Attempt }
import ./rules/courses { Course }
import ./sound
import ./touring { Overtaken }

// The tub glides in to the beach for this long before the result covers it.
const seconds_before_result = 1.2

// What goes back with the voyage in a rewind.
data Sights { pose: Pose, ghost: Ghost? }

pub var outing = Outing.crossing(:morning)
pub var pose = Pose {}
pub var ghost: Ghost? = none
pub var splashes = Splashes {}
pub var is_new_best = false

var attempt: Attempt<Sights> = @outing.new_attempt()
var seconds_ashore = 0.0

pub live course = @outing.course()
pub live personal_best = @outing.personal_best()
pub live voyage = @attempt.voyage
pub live stage = @voyage.stage
pub live shows_result = @seconds_ashore >= seconds_before_result
pub live can_rewind = @attempt.can_rewind()
pub live cue = @voyage.cue()

// The race is fair. The ghost sets off with the player, on the same bay, and keeps the same time.
tested claim if @ghost?.replay.voyage is some(ghost) {
  @stage != :moored
    and ghost.bay == @voyage.bay
    and (ghost.ticks == @voyage.ticks or ghost.stage == :arrived or @stage == :arrived)
}

// A tour has the very water that's in the tub, and has counted this leg exactly if it has arrived.
tested claim if @outing is :leg(_, tour) {
  (tour.cups == @voyage.bath.remaining or not tour.has_begun())
    and tour.legs.size == Int(@course) + if @stage == :arrived { 1 } else { 0 }
}

pub fn moor_at(chosen: Course) { moor(:crossing(chosen)) }
pub fn moor_on_tour() { moor(Outing.next_leg()) }
pub fn start_over() { moor(@outing.again()) }

// Abandons any try, and waits at the start of a new one.
fn moor(take chosen: Outing) {
  @attempt = chosen.new_attempt()
  @outing = chosen
  @pose = Pose {}
  @ghost = none
  @splashes = Splashes {}
  @seconds_ashore = 0.0
  holding.let_go_of_everything()
  pause.end()
}

pub fn rewind() {
  sights = @attempt.rewind() else return
  @pose = sights.pose
  @ghost = sights.ghost
  @splashes = Splashes {}
  holding.forget_taps()
  pause.end()
  update_poses(0.0)
}

pub fn play_tick() {
  stage_before = @stage
  events = @attempt.advance(holding.next_line(), Sights { pose: @pose, ghost: @ghost })
  @splashes.advance(@voyage, events, @pose.ahead())
  sound.play_events(events)

  // Each spill is saved at once, so that leaving the page can't bring its cups back.
  is_new_stage = @stage != stage_before
  if is_new_stage or events.spill.total() > 0 {
    @outing = @outing.save_progress(@voyage, @attempt.recording) catch Overtaken(_) {
      // This try is abandoned, for the tour as the other tab left it.
      return moor_on_tour()
    }
  }

  if is_new_stage and @stage == :under_way { @ghost = @outing.new_ghost() }
  if is_new_stage and @stage == :arrived { arrive() }
  if edit @ghost is some(ghost) { ghost.advance() }
}

fn arrive() {
  score = @voyage.score()
  sound.play_fanfare(@outing.ducks_won(score))
  @is_new_best = @outing.log(Arrival { score, recording: @attempt.recording })
}

pub fn count_time_ashore(seconds: F64) {
  if @stage == :arrived { @seconds_ashore += seconds }
}

// Brings both tubs to where they should be drawn, this many seconds after they last were.
pub fn update_poses(seconds: F64) {
  @pose.follow(@voyage, seconds, frame_loop.unplayed_seconds)
  if edit @ghost is some(ghost) { ghost.update_pose(seconds, frame_loop.unplayed_seconds) }
}
