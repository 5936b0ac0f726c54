// The two small buttons at the top of the page.
import browser
import icons { Icon }
import widgets/toasts
import widgets/tooltips
import ../copier { Copier }
import ../game
import ../sound

pub view Tools() {
  <div class="tools">
    <button
      class="ghost icon share"
      aria-label="Copy a link to this ride"
      data-tip="Copy a link to this ride"
      on.click={copy_link()}
    >
      <Icon name={icons.link}/>
    </button>
    <button
      class="ghost icon"
      aria-label="Mute"
      data-tip="Mute"
      aria-pressed={sound.is_muted.value}
      on.click={sound.toggle()}
    >
      <Icon name={if sound.is_muted.value { icons.volume_x } else { icons.volume_2 }}/>
    </button>
    <tooltips.Tooltips/>
  </div>
}

// Only a toast with a button goes when its action stops. So these never pile up, and a ride can
// begin without one.
action copy_link() {
  restart if running

  page = window.location.origin + window.location.pathname
  link = "{page}?night={game.level.number()}&town={game.seed}"
  _ = if (await Copier.put(link)) is :copied {
    await toasts.show_with_button(
      "Copied. Whoever opens the link gets this town and this route.",
      "OK",
      kind: :success,
      duration: 5s,
    )
  } else {
    await toasts.show_with_button(
      "This browser wouldn’t copy it. The link is {link}",
      "OK",
      kind: :error,
      duration: 0s,
    )
  }
}

pub fn clear_message() { copy_link.stop() }
