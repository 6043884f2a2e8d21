// Runs the game in time with the browser's frames.
import ./game
import ./pause
import ./rules/tub { tick_seconds }

// After a longer gap between frames, the game slows down instead of jumping ahead.
const longest_frame_seconds = 0.25

// This drives whatever moves only for show, such as the waves.
pub var seconds_shown = 0.0

// The time since the last tick, which is too little for another.
pub var unplayed_seconds = 0.0

task play {
  run while not pause.is_on

  var last_frame = await Window.next_frame()
  loop {
    now = await Window.next_frame()
    play_frame(min((now - last_frame) / 1000.0, longest_frame_seconds))
    last_frame = now
  }
}

// The rules run in ticks of one length, so a crossing plays the same at any frame rate.
fn play_frame(seconds: F64) {
  game.count_time_ashore(seconds)
  @seconds_shown += seconds
  @unplayed_seconds += seconds
  while @unplayed_seconds >= tick_seconds {
    @unplayed_seconds -= tick_seconds
    game.play_tick()
  }

  game.update_poses(seconds)
}
