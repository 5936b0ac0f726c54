// How to play, which shows until the ride begins.
import icons { Icon }
import widgets/shortcuts { KeyCaps }
import ../game
import ../rules/night { settling_time, still_time }

pub view Welcome() {
  live turns = if game.level.has_nap() { "every turn while you’re awake" } else { "every turn" }

  <ol class="welcome" aria-label="How to play">
    <li>
      <h2><Icon name={icons.eye}/>"Peek" <KeyCaps keys="space"/></h2>
      <p>
        "You’ll wake up somewhere in town. You feel {@turns}, but you get only {game.level.peeks} peeks, and each lasts until the next corner. "
        if not game.level.has_nap() {
          "Peek on every street from the first until you’re sure where you are, since home may come soon. "
        }
        "Don’t peek on our own street, or the porch light will give you away."
      </p>
    </li>
    if game.level.has_nap() {
      <li>
        <h2><Icon name={icons.cloud_moon}/>"Nod off"</h2>
        <p>
          "Tonight you’ll really sleep through one street, and miss two turns. Peek on the first street, and then on every street from waking until you’re sure where you are. The first two streets after the nap are never ours. Draw your line in two parts."
        </p>
      </li>
    }
    <li>
      <h2>
        <Icon name={icons.pencil}/>"Find yourself" <KeyCaps keys="left"/><KeyCaps keys="right"/>
      </h2>
      <p>
        "Tap the street that matches what you saw, and your crayon follows the turns from there. It’s put away when you settle. Pause to think whenever you like."
      </p>
    </li>
    <li>
      <h2><Icon name={icons.moon_star}/>"Settle down" <KeyCaps keys="s"/></h2>
      <p>
        "Do it as the car turns into our street, by the house in the red ring. It takes {settling_time / 1000} seconds to look asleep, and after {still_time / 1000} you’ll giggle. "
        <b>"Skip"</b>" "<KeyCaps keys="n"/>
        " jumps to the next corner, but on our street to the driveway, too late to settle."
      </p>
    </li>
  </ol>
}
