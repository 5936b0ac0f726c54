// The two small buttons at the top of the page.
import browser
import icons { Icon }
import widgets/toasts
import widgets/tooltips
import ../copier { Copier }
import ../game
import ../sound

pub view Tools() {
  <div class="tools">
    <button
      class="ghost icon share"
      aria-label="Copy a link to this ride"
      data-tip="Copy a link to this ride"
      on.click={await copy_link()}
    >
      <Icon name={icons.link}/>
    </button>
    <button
      class="ghost icon"
      aria-label="Mute"
      data-tip="Mute"
      aria-pressed={sound.is_muted.value}
      on.click={sound.toggle()}
    >
      <Icon name={if sound.is_muted.value { icons.volume_x } else { icons.volume_2 }}/>
    </button>
    <tooltips.Tooltips/>
  </div>
}

fn copy_link() {
  page = window.location.origin + window.location.pathname
  link = "{page}?night={game.level.number()}&town={game.seed}"
  if (await Copier.put(link)) is :copied {
    toasts.show("Copied. Whoever opens the link gets this town and this route.", kind: :success)
  } else {
    toasts.show("This browser wouldn’t copy it. The link is {link}", kind: :error, duration: 0s)
  }
}
