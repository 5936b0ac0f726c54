// The buttons under the picture.
import icons { Icon }
import ../game
import ../rules/night { still_time }

pub view Controls() {
  <div class="controls">
    match game.phase {
      :waiting => <button class="primary" autofocus on.click={game.start()}>
        "Shut your eyes"
      </button>
      :riding | :paused => <RideControls/>
      :home => <EndControls/>
    }
  </div>
}

view RideControls() {
  live night = game.night

  if @night.settled_at is some(time) {
    <label class="stillness">
      "Keeping still"
      <progress max={still_time} value={time + still_time - @night.now}></progress>
    </label>
  } else {
    <button
      class="primary"
      aria-label="Peek"
      aria-describedby="peeks"
      disabled={not @night.can_peek()}
      on.click={game.peek()}
    >
      <Icon name={icons.eye}/>
      "Peek"
      <small id="peeks">"{@night.peeks_left()} left"</small>
    </button>
    <button on.click={game.settle()}>
      <Icon name={icons.moon_star}/>"Settle down"
    </button>
  }
  <button class="ghost" on.click={game.toggle_pause()}>
    if game.phase == :paused {
      <Icon name={icons.play}/>"Drive on"
    } else {
      <Icon name={icons.pause}/>"Pause"
    }
  </button>
}

view EndControls() {
  // A press that was meant for "Settle down" mustn't skip the ending.
  live is_ready = game.idle_time >= 1000

  <button disabled={not @is_ready} on.click={game.deal(game.level)}>"Another ride"</button>
}
