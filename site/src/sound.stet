// Every sound is made on the spot, from tones and noise.
import browser
import ./drawing/brush { scatter }
import ./rules/kite { share_of_full }
import ./rules/voyage { Events }
import ./saved

var audio: AudioContext? = none

pub type Gesture = key_down(Text) | mouse_down | finger_down | pointer_up

// A browser allows sound only in answer to a key, a click or a finger that's lifted. These are the
// earliest of those that come with a tug.
fn allows_sound(gesture: Gesture) -> Bool {
  match gesture {
    :key_down(key) => key is " " | "Enter"
    :mouse_down | :pointer_up => true
    :finger_down => false
  }
}

// Starts the sound, if this gesture may.
pub fn wake(gesture: Gesture) {
  if not allows_sound(gesture) { return }
  if @audio is none and window.supports("AudioContext") { @audio = AudioContext() }

  resume()
}

action resume() {
  restart if running

  context = @audio else return
  if context.state == :running { return }

  // The game can be played in silence, so a refusal needs no message.
  await context.resume() catch _ { return }
}

pub fn play_events(events: Events) {
  claim before fading { audible_context returned some(_) }

  if events.tug > 0 {
    pitch = 140.0 + 160.0 * share_of_full(events.tug)
    tone(pitch, pitch * 1.5, 0.22, 0.2)
  }

  if events.bump > 0.0 { tone(150.0, 45.0, 0.35, min(0.1 * events.bump, 0.5)) }
  if events.spill.total() > 0 {
    bubble = 400.0 + F64(Random.below(700))
    tone(bubble, bubble * 2.0, 0.07, 0.05, delay: F64(Random.below(400)) / 1000.0)
    splash(0.04 * F64(events.spill.total()))
  }
}

// The tune climbs one note higher for each duck.
pub fn play_fanfare(ducks: Int) {
  claim before fading { audible_context returned some(_) }

  for i, pitch in [392.0, 523.25, 659.25, 783.99, 1046.5][..ducks + 2] {
    tone(pitch, pitch, 0.6, 0.16, delay: 0.13 * F64(i))
  }
}

fn audible_context() -> AudioContext? {
  claim if saved.is_muted { result is none }

  if saved.is_muted { none } else { @audio }
}

fn tone(from_pitch: F64, to_pitch: F64, seconds: F64, volume: F64, delay: F64 = 0.0) {
  context = audible_context() else return
  start = context.current_time + delay
  source = OscillatorNode(context, type: :triangle)
  source.frequency.set_value_at_time(from_pitch, start)
  source.frequency.exponential_ramp_to_value_at_time(to_pitch, start + seconds)
  source.connect(fading(context, volume, start, seconds))
  source.start(start)
  source.stop(start + seconds)
}

const splash_seconds = 0.4
const noise_rate = 8000
const noise_samples = 3200

fn splash(volume: F64) {
  context = audible_context() else return
  now = context.current_time
  samples = List.filled_by(noise_samples, i => F32(scatter(now + F64(i)) - 0.5))
  noise = AudioBuffer(length: noise_samples, sample_rate: noise_rate)
  noise.copy_to_channel(samples, 0)
  source = AudioBufferSourceNode(context, buffer: noise)
  muffler = BiquadFilterNode(context, type: :lowpass, frequency: 2200)
  source.connect(muffler)
  muffler.connect(fading(context, volume, now, splash_seconds))
  source.start()
}

fn fading(context: AudioContext, volume: F64, start: F64, seconds: F64) -> GainNode {
  fader = GainNode(context)
  fader.gain.set_value_at_time(volume, start)
  fader.gain.exponential_ramp_to_value_at_time(0.001, start + seconds)
  fader.connect(context.destination)
  fader
}
