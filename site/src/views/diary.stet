// What she has felt and seen so far, with a card for each street.
import browser
import ../game
import ./cards { Sketch, TurnLabel }

pub view Diary() {
  <ol class="cards" aria-label="What you’ve noticed">
    for leg, clue in game.clues key leg {
      // The street where she wakes gets its card when she does.
      if not clue.is_slept and not game.night.can_place(leg) { continue }
      <li>
        <button
          class="street-card"
          class.peeked={clue.glimpse is not none}
          class.slept={clue.is_slept}
          disabled={not game.is_under_way or clue.is_slept}
          aria-pressed={game.is_under_way and leg == game.leg_to_place}
          on.click={choose(leg)}
        >
          <TurnLabel leg={leg} turn={clue.turn} is_slept={clue.is_slept}/>
          if clue.glimpse is some(glimpse) { <Sketch glimpse={glimpse}/> }
        </button>
      </li>
    }
  </ol>
}

// On a phone, she may have scrolled down to reach the card, and her next tap is on the map.
fn choose(leg: Int) {
  game.choose_leg(leg)
  if document.query_selector(".chosen") is some(chosen) { chosen.scroll_into_view(block: :end) }
}

// Only a phone shows this, since its cards may be off the screen.
pub view ChosenGlimpse() {
  <div class="chosen">
    <b>"Number {game.leg_to_place + 1}"</b>
    if game.clues[game.leg_to_place].glimpse is some(glimpse) {
      <Sketch glimpse={glimpse} key={game.leg_to_place}/>
    } else {
      <span>"No peek"</span>
    }
  </div>
}
