import site
import widgets/shortcuts { Command }
import widgets/toasts
import ./copier { BrowserCopier, Copier }
import ./game { Phase }
import ./rules/grid { Heading }
import ./speaker { Speaker, WebAudio }
import ./views/controls { Controls }
import ./views/diary { ChosenGlimpse, Diary }
import ./views/lessons { Lessons }
import ./views/nights { Nights }
import ./views/picture { Picture }
import ./views/tools { Tools }
import ./views/town_map { MapNote, TownMap }
import ./views/welcome { Welcome }

with Speaker = WebAudio {}, Copier = BrowserCopier {}

// The built page works from any folder.
const config = site.Config { base: "./" }

type Order = peek | settle | skip | pause | nudge(Heading)

const ride_commands: List<Command<Order>> = [
  Command { id: :peek, label: "Peek", keys: "space" },
  Command { id: :settle, label: "Settle down", keys: "s" },
  Command { id: :skip, label: "Skip", keys: "n" },
  Command { id: :pause, label: "Pause", keys: "p" },
  Command { id: :nudge(:north), label: "Move the crayon north", keys: "up" },
  Command { id: :nudge(:east), label: "Move the crayon east", keys: "right" },
  Command { id: :nudge(:south), label: "Move the crayon south", keys: "down" },
  Command { id: :nudge(:west), label: "Move the crayon west", keys: "left" },
]

var listener = shortcuts.Listener()

fn hear_key(event: KeyEvent) {
  if not game.is_under_way { return }
  order = @listener.press(event, ride_commands) else return

  // A key that's held down mustn't spend a peek on every street, or skip them all.
  if event.repeat { return }
  match order {
    :peek => game.peek()
    :settle => game.settle()
    :skip => game.skip()
    :pause => game.toggle_pause()
    :nudge(heading) => game.nudge_guess(heading)
  }
}

// style.css lays the page out by these.
table stage_of(phase: Phase) -> Literal {
  :waiting            => "before-ride"
  :riding or :paused  => "during-ride"
  :home or :replaying => "after-ride"
}

view Page() {
  <main class="dark {stage_of(game.phase)}" on.keydown={hear_key(event)}>
    <header>
      <hgroup>
        <h1>"Nearly Home, Eyes Shut"</h1>
        <p>"If you seem asleep when the car stops, you get carried inside."</p>
      </hgroup>
      <Nights/>
      <Tools/>
    </header>
    <Picture/>
    if game.is_under_way { <ChosenGlimpse/> }
    <Controls/>
    <TownMap/>
    <MapNote/>
    match game.phase {
      :waiting => <Welcome/>
      :replaying => <Lessons/>
      else => <Diary/>
    }
    <toasts.ToastList/>
  </main>
}
