// The game's sounds, which are all made from a few plain tones.
import browser
import storage

live muted = storage.slot("muted", false)
pub live is_muted = @muted.value

var audio: AudioContext? = none

pub fn toggle() { @muted.set(not @is_muted) }

// A browser allows sound only after a click or a key press, so those call this.
pub action wake() {
  skip if running

  if @audio is none and window.supports("AudioContext") { @audio = AudioContext() }
  context = @audio else return

  // If the browser refuses, the game is silent until the next try.
  if context.state == :suspended {
    await context.resume() catch _ { return }
  }
}

// A note that dies away, and sinks to `sag` times its pitch as it does.
fn tone(pitch: F64, seconds: F64, loudness: F64, delay: F64 = 0.0, sag: F64 = 1.0) {
  context = @audio else return
  if @is_muted { return }
  start = context.current_time + delay
  oscillator = OscillatorNode(context, type: :triangle)
  oscillator.frequency.set_value_at_time(pitch, start)
  oscillator.frequency.exponential_ramp_to_value_at_time(pitch * sag, start + seconds)
  volume = GainNode(context, gain: 0)
  volume.gain.set_value_at_time(0, start)
  volume.gain.linear_ramp_to_value_at_time(loudness, start + 0.008)
  volume.gain.exponential_ramp_to_value_at_time(0.001, start + seconds)
  oscillator.connect(volume)
  volume.connect(context.destination)
  oscillator.start(start)
  oscillator.stop(start + seconds)
}

pub fn clunk() { tone(170.0, 0.11, 0.25, sag: 0.45) }

pub fn refuse() {
  for delay in [0.0, 0.12] { tone(98.0, 0.14, 0.25, delay: delay, sag: 0.8) }
}

pub fn chime() {
  for i, pitch in [587.3, 880.0] { tone(pitch, 0.9, 0.1, delay: F64(i) * 0.09) }
}

pub fn fanfare() {
  for i, pitch in [293.7, 440.0, 587.3, 740.0, 880.0, 1174.7] {
    tone(pitch, 1.8, 0.09, delay: F64(i) * 0.14)
  }
}

pub fn footfall() { tone(82.0, 0.22, 0.22, sag: 0.5) }

// Low notes that are a little out of tune beat against each other.
pub fn rumble() {
  for i, pitch in [52.0, 59.0, 71.0, 83.0, 97.0] {
    tone(pitch, 1.3, 0.14, delay: F64(i) * 0.05, sag: 0.6)
  }
}
