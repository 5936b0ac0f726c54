// The engine, the turn signal and a lullaby. The game never depends on hearing them.
import browser
import storage
import ./game

pub live is_muted = storage.slot("nearly-home-muted", false)

// A browser allows sound only after a click or a key press, so this is made for the first note.
var audio: AudioContext? = none

// `delay` and `length` are in seconds, and `attack` is how much of the length it takes to swell.
data Note { pitch: F64, volume: F64, length: F64, delay: F64 = 0.0, attack: F64 = 0.02 }

fn play(note: Note) {
  if @is_muted.value or not window.supports("AudioContext") { return }
  if @audio is none { @audio = AudioContext() }
  context = @audio else return
  start = context.current_time + note.delay
  (tone, volume) =
    (OscillatorNode(context, frequency: note.pitch, type: :triangle), GainNode(context, gain: 0.0))
  volume.gain.set_value_at_time(0, start)
  volume.gain.linear_ramp_to_value_at_time(note.volume, start + note.length * note.attack)
  volume.gain.linear_ramp_to_value_at_time(0, start + note.length)
  tone.connect(volume)
  volume.connect(context.destination)
  tone.start(start)
  tone.stop(start + note.length)
}

// The hum is made of overlapping swells, so it dies away by itself when the car stops.
task hum {
  run while game.phase == :riding

  loop {
    for pitch in [55.0, 82.0] { play(Note { pitch, volume: 0.04, length: 2.0, attack: 0.5 }) }
    await sleep(1s)
  }
}

live corners_passed = game.clues.size

task signal_turn {
  restart on @corners_passed

  if game.clues.last()?.turn is :left | :right {
    for tick in 0..6 {
      play(Note { pitch: if tick % 2 == 0 { 1100.0 } else { 820.0 }, volume: 0.05, length: 0.03 })
      await sleep(330ms)
    }
  }
}

// The opening of Brahms's lullaby, as semitones above C and beats.
const lullaby = [
  (4, 1), (4, 1), (7, 4), (4, 1), (4, 1), (7, 4), (4, 1), (7, 1), (12, 2), (11, 3), (9, 1), (9, 2),
  (7, 4),
]

task play_lullaby {
  run while game.night.outcome() == :carried

  for (semitones, beats) in lullaby {
    play(Note { pitch: 523.25 * (F64(semitones) / 12.0).exp2(), volume: 0.06, length: 0.9 })
    await sleep(300ms * beats)
  }
}

pub fn toggle() { @is_muted.set(not @is_muted.value) }
