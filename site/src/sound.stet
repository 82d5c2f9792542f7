// A few soft notes for rolling, resting and hatching.
import browser
import storage

live muted = storage.slot("dragon-egg-muted", false)
pub live is_on = not @muted.value

// A browser allows sound only after a click or a key press, so this is made for the first note.
var audio: AudioContext? = none

pub fn toggle() { @muted.set(@is_on) }

fn play(frequency: F64, seconds: F64, delay: F64 = 0.0) {
  if not @is_on { return }
  if @audio is none and window.supports("AudioContext") { @audio = AudioContext() }
  context = @audio else return
  start = context.current_time + delay
  tone = OscillatorNode(context, frequency: frequency, type: :triangle)
  volume = GainNode(context)
  volume.gain.set_value_at_time(0.001, start)
  volume.gain.exponential_ramp_to_value_at_time(0.09, start + 0.015)
  volume.gain.exponential_ramp_to_value_at_time(0.001, start + seconds)
  tone.connect(volume)
  volume.connect(context.destination)
  tone.start(start)
  tone.stop(start + seconds)
}

const pentatonic = [196.0, 293.7, 392.0, 440.0, 493.9, 587.3, 659.3, 784.0]

fn climb(notes: Int, delay: F64) {
  for i, frequency in pentatonic {
    if i < notes { play(frequency, 0.9, delay: delay + 0.11 * F64(i)) }
  }
}

pub fn roll() { play(130.8, 0.16) }

// The warmer the night, the higher the tune climbs.
pub fn night(heat: Int) { climb(1 + heat, 0.0) }

pub fn hatch(cracking_seconds: F64) {
  for tap in 0..5 { play(880.0, 0.06, delay: cracking_seconds * F64(tap) / 5.0) }
  climb(pentatonic.size, cracking_seconds)
}
