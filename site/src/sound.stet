// Plucked notes, something like a kora's, and the trickle of a pour.
import browser
import ./saved

// A pentatonic scale on F, in hertz. Any notes from it sound well together.
const scale = [174.6, 196.0, 220.0, 261.6, 293.7, 349.2, 392.0, 440.0, 523.3, 587.3, 698.5]
const seconds_between_notes = 0.11

pub type Note = Int where 0 <= it <= 10

// A browser allows sound only after a click or a key press, so this is made for the first note.
var audio: AudioContext? = none

pub fn pluck(notes: [Note]) {
  for i, note in notes {
    delay = F64(i) * seconds_between_notes
    ring(scale[note], loudness: 0.14, seconds: 1.1, delay: delay)
    ring(scale[note] * 3.0, loudness: 0.03, seconds: 0.25, delay: delay)
  }
}

// The pitch climbs with the hand, so a pour can be timed by ear.
pub fn trickle(height: Int) {
  ring(F64(400 + 9 * height + Random.below(90)), loudness: 0.05, seconds: 0.09)
}

fn ring(frequency: F64, loudness: F64 = 0.1, seconds: F64 = 1.0, delay: F64 = 0.0) {
  claim if not old saved.has_sound { play never called }

  if saved.has_sound { play(frequency, loudness, seconds, delay) }
}

fn play(frequency: F64, loudness: F64, seconds: F64, delay: F64) {
  if @audio is none and window.supports("AudioContext") { @audio = AudioContext() }
  context = @audio else return
  start = context.current_time + delay
  tone = OscillatorNode(context, frequency: frequency, type: :triangle)
  volume = GainNode(context)
  volume.gain.set_value_at_time(loudness, start)
  volume.gain.exponential_ramp_to_value_at_time(0.001, start + seconds)
  tone.connect(volume)
  volume.connect(context.destination)
  tone.start(start)
  tone.stop(start + seconds)
}
