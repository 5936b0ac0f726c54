// The engine, the turn signal and a lullaby. The game never depends on hearing them.
import storage
import ./game
import ./speaker { Note, Speaker }

pub live is_muted = storage.slot("nearly-home-muted", false)

fn play(note: Note) {
  if not @is_muted.value { Speaker.sound(note) }
}

// The hum is made of overlapping swells, so it dies away by itself when the car stops.
task hum {
  run while game.phase == :riding

  loop {
    for pitch in [55.0, 82.0] { play(Note { pitch, volume: 0.04, length: 2.0, attack: 0.5 }) }
    await sleep(1s)
  }
}

live corners_passed = game.clues.size

// A skip can bring the nap or the driveway while the signal is still ticking.
task signal_turn {
  run while not game.night.is_asleep() and not game.night.is_on_gravel()
  restart on @corners_passed

  if game.clues.last()?.turn is :left | :right {
    for tick in 0..6 {
      play(Note { pitch: if tick % 2 == 0 { 1100.0 } else { 820.0 }, volume: 0.05, length: 0.03 })
      await sleep(330ms)
    }
  }
}

// The opening of Brahms's lullaby, as semitones above C and beats.
const lullaby = [
  (4, 1), (4, 1), (7, 4), (4, 1), (4, 1), (7, 4), (4, 1), (7, 1), (12, 2), (11, 3), (9, 1), (9, 2),
  (7, 4),
]

task play_lullaby {
  run while game.night.outcome() == :carried

  for (semitones, beats) in lullaby {
    play(Note { pitch: 523.25 * (F64(semitones) / 12.0).exp2(), volume: 0.06, length: 0.9 })
    await sleep(300ms * beats)
  }
}

pub fn toggle() { @is_muted.set(not @is_muted.value) }
