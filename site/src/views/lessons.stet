// The replay's controls, and its card for each street.
import icons { Icon }
import ../game
import ../replay
import ../words
import ./cards { Sketch, TurnLabel }

pub view ReplayControls() {
  <button class="ghost" autofocus on.click={replay.toggle()}>
    if replay.is_playing {
      <Icon name={icons.pause}/>"Pause"
    } else {
      <Icon name={icons.play}/>"Play"
    }
  </button>
  <input
    type="range"
    aria-label="Time in the replay"
    aria-valuetext="Street {replay.leg + 1}"
    min="0"
    max={replay.length}
    step="250"
    value={replay.time}
    on.input={replay.seek(value)}
  />
}

pub view Lessons() {
  <ol class="cards" aria-label="What each street could have told you">
    for leg, lesson in replay.lessons key leg {
      <li>
        <button
          class="street-card lesson"
          class.peeked={lesson.did_peek}
          class.slept={lesson.doze != :awake}
          aria-pressed={leg == replay.leg}
          on.click={replay.show_leg(leg)}
        >
          <TurnLabel leg={leg} turn={lesson.turn}/>
          if lesson.doze != :awake { <small class="missed">"turn slept through"</small> }
          if lesson.did_peek { <Sketch glimpse={lesson.glimpse}/> }
          <span class="tally">{words.tally(lesson)}</span>
        </button>
      </li>
    }
  </ol>
}
