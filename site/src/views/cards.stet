// The parts of a card, which stands for one street of the ride.
import browser
import icons { Icon }
import ../art/drawing { pen_for }
import ../art/sketch { draw_sketch }
import ../rules/grid { Turn }
import ../rules/town { Glimpse }
import ../wipes
import ../words

// With no turn to show, she either slept through the street or woke on it.
pub view TurnLabel(leg: Int, turn: Turn?, is_slept: Bool = false) {
  <span class="turn">
    <b>"{leg + 1}"</b>
    if turn is some(taken) and leg > 0 {
      match taken {
        :left => <Icon name={icons.corner_up_left}/>
        :straight => <Icon name={icons.arrow_up}/>
        :right => <Icon name={icons.corner_up_right}/>
      }
      <span>{taken.name}</span>
    } else if is_slept {
      <Icon name={icons.cloud_moon}/>
      <span>"asleep"</span>
    } else {
      <Icon name={icons.sparkles}/>
      <span>"woke"</span>
    }
  </span>
}

pub view Sketch(glimpse: Glimpse) {
  <canvas
    class="sketch"
    width="240"
    height="150"
    role="img"
    aria-label={words.describe(glimpse)}
    key={wipes.count}
    on.mount={draw_sketch(pen_for(element), glimpse)}
  ></canvas>
}
