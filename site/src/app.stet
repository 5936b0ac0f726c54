import widgets/shortcuts { Command }
import ./game
import ./views/controls { Controls }
import ./views/diary { Diary }
import ./views/picture { Picture }
import ./views/town_map { TownMap }

type Order = peek | settle | pause

const ride_commands: List<Command<Order>> = [
  Command { id: :peek, label: "Peek", keys: "space" },
  Command { id: :settle, label: "Settle down", keys: "s" },
  Command { id: :pause, label: "Pause", keys: "p" },
]

var listener = shortcuts.Listener()

fn hear_key(event: KeyEvent) {
  if not game.is_under_way { return }
  order = @listener.press(event, ride_commands) else return

  // A key that's held down mustn't spend a peek on every street.
  if event.repeat { return }
  match order {
    :peek => game.peek()
    :settle => game.settle()
    :pause => game.toggle_pause()
  }
}

view Page() {
  <main class="dark" on.keydown={hear_key(event)}>
    <header>
      <h1>"Nearly Home, Eyes Shut"</h1>
    </header>
    <Picture/>
    <Controls/>
    <TownMap/>
    if game.phase != :waiting { <Diary/> }
  </main>
}
