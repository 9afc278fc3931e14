// The shop's noises, which are all made from plain tones.
import browser
import storage
import ./game

live muted = storage.slot("muted", false)
pub live is_muted = @muted.value

pub fn toggle() { @muted.set(not @is_muted) }

// A browser allows sound only after a click or a key press, so this is made for the first tone.
var audio: AudioContext? = none

// A mannequin's own weight gives a knock of about 300 in every tick, which shouldn't be heard.
const softest_knock = 1200.0
const hardest_knock = 9000.0

pub fn knock(strength: F64) {
  if strength < softest_knock { return }
  share = min(strength / hardest_knock, 1.0)
  tone(420.0 - 290.0 * share, volume: 0.1 + 0.3 * share, seconds: 0.09)
}

task click_the_joints {
  run while game.is_locked

  for i in 0..3 {
    tone(1400.0, volume: 0.1, seconds: 0.03, delay: 0.04 * F64(i))
  }
}

task tick_the_last_seconds {
  run while game.now.is_running and 0 < game.seconds_left <= 10
  restart on game.seconds_left

  tone(900.0, volume: 0.08, seconds: 0.04)
}

// This is no task, since coming back to a shop that's open already doesn't ring it.
pub fn doorbell(stars: Int) {
  if stars >= 2 { chime([523.0, 659.0, 784.0, 1047.0]) } else { chime([392.0, 311.0]) }
}

fn chime(pitches: [F64]) {
  for i, pitch in pitches {
    tone(pitch, volume: 0.14, seconds: 0.8, delay: 0.12 * F64(i))
  }
}

fn tone(frequency: F64, volume: F64, seconds: F64, delay: F64 = 0.0) {
  if @is_muted { return }
  if @audio is none and window.supports("AudioContext") { @audio = AudioContext() }
  context = @audio else return

  start = context.current_time + delay
  wave = OscillatorNode(context, frequency: frequency, type: :triangle)
  fade = GainNode(context)
  fade.gain.set_value_at_time(volume, start)
  fade.gain.exponential_ramp_to_value_at_time(0.001, start + seconds)
  wave.connect(fade)
  fade.connect(context.destination)
  wave.start(start)
  wave.stop(start + seconds)
}
