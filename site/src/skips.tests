// Plays rides with the Skip button. playing.tests describes night 1, town 2.
import test_tabs { BrowserTab, css, role, wait }
import ./playing {
  caption, cards, chosen, map_note, mark_at, open_ride, seek, stars_of, start_ride, tap_street,
}
import ./rules/grid { Lane }
import ./rules/level { Level }

with test_tabs

// Waits, and checks that the caption changes just as the wait ends.
fn expect_caption_after(tab: BrowserTab, time: Duration, words: Str) {
  wait(time - 500ms)
  expect caption(tab) != words
  wait(500ms)
  expect caption(tab) == words
}

test "the instructions mention Skip and its key" {
  tab = open_ride(:grandma, 2)
  expect tab.has_text(css(".welcome"), "Skip") and tab.texts(css(".welcome kbd")).has("N")
}

test "N takes her from 1 second to 7, and from there to 14, for no peek" {
  tab = start_ride(:grandma, 2)
  wait(1s)
  tab.press("n")
  expect caption(tab) == "Street 2. The car turns left." and cards(tab) == ["woke", "left"]
  expect tab.is_visible("3 left")
  tab.press("n")
  expect caption(tab) == "Street 3. The car turns left."
  expect_caption_after(tab, 7s, "Street 4. The car turns left.")
}

test "holding N, or Enter on the button, skips once" {
  key = each("n", "enter")
  tab = start_ride(:grandma, 2)
  wait(1s)
  tab.focus("Skip")
  tab.key_down(key)
  for _ in 0..4 {
    wait(500ms)
    tab.key_repeat(key)
  }

  tab.key_up(key)
  expect cards(tab) == ["woke", "left"]
  expect_caption_after(tab, 5s, "Street 3. The car turns left.")
}

test "her line follows four skips, and she's carried in with three stars" {
  set_time_limit(120s)
  tab = start_ride(:grandma, 2)
  wait(1s)
  tab.press("space")
  tap_street(tab, Lane(0, 1, :east))
  for (x, y) in [(0.6, 1.0), (1.0, 0.5), (0.5, 0.0), (0.0, 0.6)] {
    expect mark_at(tab, x, y) != "purple"
    tab.press("n")
    wait(500ms)
    expect mark_at(tab, x, y) == "purple"
  }

  expect cards(tab) == ["woke", "left", "left", "left", "straight"]
  wait(500ms)
  tab.press("s")
  wait(6s)
  expect caption(tab)
    == "Carried all the way to bed | You settled down 6.0 seconds before the car stopped."
  expect stars_of(tab).size == 3
}

// She peeks at 8 seconds and pauses at 9, and gets to 14 one way or the other. It returns what the
// page then says, at the ending and on each street of the replay.
fn story_of_town_77(is_skipping: Bool) -> List<Text> {
  tab = start_ride(:film, 77)
  wait(8s)
  tab.press("space")
  wait(1s)
  tab.click("Pause")
  tab.click(if is_skipping { "Skip" } else { "Drive on" })
  if not is_skipping { wait(5s) }
  expect caption(tab) == "Street 3. The car turns left." and not tab.is_visible("Paused")
  expect chosen(tab) == ["2"] and tab.count(css("li:nth-child(2) .sketch")) == 1
  expect tab.is_visible("2 left")

  // Skip still has the focus, and Space mustn't press it too.
  tab.press("space")
  expect tab.is_visible("1 left") and chosen(tab) == ["3"] and cards(tab).size == 3
  tab.press("s")
  wait(7500ms)
  expect tab.is_visible("Keeping still")
  wait(500ms)
  var story: List<Text> = [caption(tab)]
  wait(1s)
  tab.click("Watch the replay")
  for leg in 0..9 {
    seek(tab, 7000 * leg + 3500)
    story.extend([caption(tab), map_note(tab)])
  }

  story.append(tab.texts(css(".lesson")))
  tab.close()
  story
}

test "a skip ends a pause and keeps her sketch, and the replay is as if she had waited" {
  set_time_limit(120s)
  expect story_of_town_77(true) == story_of_town_77(false)
}

// The instructions have the word too.
const skip_button = role(:button, "Skip")

fn expect_no_skipping(tab: BrowserTab) {
  before = tab.screen()
  tab.press("n")
  expect tab.screen() == before and not tab.is_visible(skip_button)
}

test "she can't skip once she has settled, or outside a ride" {
  set_time_limit(120s)
  tab = open_ride(:film, 77)
  expect_no_skipping(tab)
  tab.click("Shut your eyes")
  wait(10s)
  expect tab.is_visible(skip_button) and tab.is_enabled("Skip") and cards(tab).size == 2
  for key in ["s", "p", "n"] { tab.press(key) }
  expect tab.is_disabled("Skip") and tab.is_visible("Paused")
  for key in ["p", "n"] { tab.press(key) }
  expect_caption_after(
    tab,
    8s,
    "You got the giggles | You settled down 7 streets before ours, and couldn’t keep it up.",
  )
  expect_no_skipping(tab)
  wait(1s)
  tab.click("Watch the replay")
  expect_no_skipping(tab)
}

test "a skip stops as she nods off, and the next as she wakes" {
  set_time_limit(120s)
  tab = start_ride(:fireworks, 11)
  wait(17s)
  tab.click(css("li:first-child .street-card"))
  tab.click("Skip")
  expect caption(tab) == "You’ve really nodded off, and you’re dreaming." and cards(tab).size == 3
  tab.click("Skip")
  expect cards(tab) == ["woke", "straight", "right", "asleep", "woke"] and chosen(tab) == ["5"]
  tab.press("space")
  expect caption(tab)
    == "You see open sky on the left, a clock tower on the right, blue lamps, moon behind."
  tab.click("Skip")
  expect caption(tab) == "Street 6. The car goes straight on."
}

test "on our street Skip looks as it does on any other, and lands too late to settle" {
  tab = start_ride(:grandma, 2)
  for _ in 0..5 {
    expect tab.is_enabled("Skip")
    tab.click("Skip")
  }

  expect caption(tab) == "Gravel under the wheels. This is the driveway!"
  for key in ["p", "n"] { tab.press(key) }
  expect tab.is_disabled("Skip") and tab.is_visible("Paused")
  expect map_note(tab) == "Your crayon is put away."
  tab.press("s")
  expect_caption_after(
    tab,
    2s,
    "“I saw those eyes move” | You settled down in the driveway, too late to look asleep.",
  )
}
