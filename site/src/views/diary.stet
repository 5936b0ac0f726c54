// What she has felt and seen so far, with a card for each street.
import ../game
import ./cards { Sketch, TurnLabel }

pub view Diary() {
  <ol class="cards" aria-label="What you’ve noticed">
    for leg, clue in game.clues key leg {
      <li>
        <button
          class="street-card"
          class.peeked={clue.glimpse is not none}
          disabled={not game.is_under_way}
          aria-pressed={game.is_under_way and leg == game.leg_to_place}
          on.click={game.choose_leg(leg)}
        >
          <TurnLabel leg={leg} turn={clue.turn}/>
          if clue.glimpse is some(glimpse) { <Sketch glimpse={glimpse}/> }
        </button>
      </li>
    }
  </ol>
}
