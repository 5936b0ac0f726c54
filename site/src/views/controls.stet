// The buttons under the picture.
import icons { Icon }
import ../game
import ../replay
import ../rules/night { still_time }
import ./lessons { ReplayControls }
import ./tools

pub view Controls() {
  <div class="controls">
    match game.phase {
      :waiting => <button class="primary" autofocus on.click={start()}>"Shut your eyes"</button>
      :riding | :paused => <RideControls/>
      :home => <EndControls/>
      :replaying => {
        <ReplayControls/>
        <Onward/>
      }
    }
  </div>
}

// The ride, the ending and the replay each begin with the picture and the map in view. On a phone,
// she may have scrolled down to the instructions, her cards or the nights.
fn show_picture_and_map() { Window.scroll("html", 0, 0) }

fn start() {
  game.start()
  tools.clear_message()
  show_picture_and_map()
}

fn open_replay() {
  replay.open()
  show_picture_and_map()
}

view RideControls() {
  live night = game.night

  if @night.settled_at is some(time) {
    <label class="stillness">
      "Keeping still"
      <progress max={still_time} value={time + still_time - @night.now}></progress>
    </label>
  } else {
    <button
      class="primary"
      aria-label="Peek"
      aria-describedby="peeks"
      disabled={not @night.can_peek()}
      on.click={game.peek()}
    >
      <Icon name={icons.eye}/>
      "Peek"
      <small id="peeks">"{@night.peeks_left()} left"</small>
    </button>
    <button disabled={not @night.can_settle()} on.click={game.settle()}>
      <Icon name={icons.moon_star}/>"Settle down"
    </button>
  }
  <button class="skip" disabled={not @night.can_skip()} on.click={game.skip()}>
    <Icon name={icons.skip_forward}/>"Skip"
  </button>
  <button class="ghost" on.click={game.toggle_pause()}>
    if game.phase == :paused {
      <Icon name={icons.play}/>"Drive on"
    } else {
      <Icon name={icons.pause}/>"Pause"
    }
  </button>
}

view EndControls() {
  // A press that was meant for "Settle down" mustn't skip the ending.
  live is_ready = game.idle_time >= 1000

  task show_ending { show_picture_and_map() }

  <button class="primary" disabled={not @is_ready} autofocus={@is_ready} on.click={open_replay()}>
    <Icon name={icons.history}/>
    "Watch the replay"
  </button>
  <Onward disabled={not @is_ready}/>
}

// Being carried in leads to the next night, and anything else to another try at this one.
view Onward(...button) {
  live next = if game.night.outcome() == :carried { game.level.next() } else { none }

  <button ... on.click={game.deal(@next else game.level)}>
    if @next is none { "Another ride" } else { "Next night" }
  </button>
}
