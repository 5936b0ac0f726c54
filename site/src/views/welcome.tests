import test_tabs { css, wait }
import ../playing { arrows_of, open_ride, play_to_street }
import ../rules/level { Level }
import ../rules/planner { plan_ride }

with test_tabs

const wakeful_advice =
  "Peek on every street from the first until you’re sure where you are, since home may come soon."

const sleepy_advice =
  "Peek on the first street, and then on every street from waking until you’re sure where you are."

// ride.stet proves that these leave her sure before our street.
test "each night gives the advice that works on it, and no other" {
  tab = open_ride(:grandma, 2)
  for level in Level.all {
    tab.click("Night {level.number()}, 0 stars")
    expect tab.has_text(css(".welcome"), sleepy_advice) == level.has_nap()
    expect tab.has_text(css(".welcome"), wakeful_advice) != level.has_nap()

    // Keeping them all for afterward may leave a doubt.
    expect tab.has_text(css("figcaption"), "peek on the first street") == level.has_nap()
  }
}

test "on night 1, town 215, peeking as she's told leaves Teddy one arrow" {
  tab = open_ride(:grandma, 215)
  expect tab.has_text(css(".welcome"), wakeful_advice)
  tab.click("Shut your eyes")
  play_to_street(tab, 2, [1, 2])
  wait(3s)
  expect arrows_of(tab) == Set.of([plan_ride(:grandma, 215).route[1]])
}

test "on night 8, town 19, peeking as she's told leaves one place on number 5" {
  set_time_limit(120s)
  tab = open_ride(:ferry, 19)
  expect tab.has_text(css(".welcome"), sleepy_advice)
  tab.click("Shut your eyes")
  play_to_street(tab, 5, [1, 4, 5])
  tab.press("s")
  wait(10s)
  tab.click("Watch the replay")
  expect tab.texts(css(".tally"))[4].cut_text("→ ").1 == "1 place"
}
