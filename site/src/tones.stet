// The pitch pipe.
import browser

pub port Speaker {
  // Sounds each of these frequencies in turn. They're in hertz.
  play(frequencies: List<F64>)
}

pub fn frequency(note: Int) -> F64 { 440.0 * F64(2).pow((F64(note) - 69.0) / 12.0) }

expect [45, 60, 69].map(note => frequency(note).to_fixed(2)) == ["110.00", "261.63", "440.00"]

// Plays the notes one after another.
pub fn play(notes: [Int]) { Speaker.play(notes.map(frequency)) }

// A browser allows sound only after a click or a key press, so this is made for the first note.
var audio: AudioContext? = none

const seconds_apart = 0.7
const seconds_long = 1.6

pub data WebAudio {}

pub WebAudio is Speaker {
  fn play(self, frequencies: List<F64>) {
    if tones.audio is none and window.supports("AudioContext") { tones.audio = AudioContext() }
    context = tones.audio else return
    for i, hertz in frequencies {
      sound(context, hertz, context.current_time + F64(i) * seconds_apart)
    }
  }
}

// A filtered sawtooth has enough overtones for a phone's speaker to carry a bass note.
fn sound(context: AudioContext, hertz: F64, start: F64) {
  tone = OscillatorNode(context, frequency: hertz, type: :sawtooth)
  filter = BiquadFilterNode(context, frequency: 1200.0, type: :lowpass)
  volume = GainNode(context)
  volume.gain.set_value_at_time(0.001, start)
  volume.gain.exponential_ramp_to_value_at_time(0.25, start + 0.04)
  volume.gain.exponential_ramp_to_value_at_time(0.001, start + seconds_long)
  tone.connect(filter)
  filter.connect(volume)
  volume.connect(context.destination)
  tone.start(start)
  tone.stop(start + seconds_long)
}
