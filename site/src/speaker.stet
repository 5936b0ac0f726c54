// Where the notes go. It's a port, so that a test can listen to them.
import browser

// A browser allows sound only after a click or a key press, so this is made for the first note.
var audio: AudioContext? = none

// `length` is in seconds, and `attack` is how much of the length it takes to swell.
pub data Note { pitch: F64, volume: F64, length: F64, attack: F64 = 0.02 }

pub port Speaker {
  sound(note: Note)
}

pub data WebAudio {}

pub WebAudio is Speaker {
  fn sound(self, note: Note) { start_tone(note) }
}

fn start_tone(note: Note) {
  if not window.supports("AudioContext") { return }
  if @audio is none { @audio = AudioContext() }
  context = @audio else return
  start = context.current_time
  (tone, volume) =
    (OscillatorNode(context, frequency: note.pitch, type: :triangle), GainNode(context, gain: 0.0))
  volume.gain.set_value_at_time(0, start)
  volume.gain.linear_ramp_to_value_at_time(note.volume, start + note.length * note.attack)
  volume.gain.linear_ramp_to_value_at_time(0, start + note.length)
  tone.connect(volume)
  volume.connect(context.destination)
  tone.start(start)
  tone.stop(start + note.length)
}
