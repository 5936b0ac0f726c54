import test_tabs { BrowserTab, css, wait }
import ../playing { caption, map_note, mark_at, start_known_ride }

with test_tabs

// She peeks on the first street, and giggles on the second.
fn open_replay() -> BrowserTab {
  tab = start_known_ride()
  tab.press("space")
  tab.press("s")
  wait(12s)
  tab.click("Watch the replay")
  tab
}

test "the replay counts the places that fit, for the whole route" {
  tab = open_replay()

  // The town has 16 streets. Both that have pines on the right let the car turn left twice, but
  // from (3,1) there's no street going west.
  expect tab.texts(css(".tally")) == ["32 → 2 places", "2 places", "1 place", "1 place", "1 place"]
  expect map_note(tab) == "When you woke, 32 places fit. Your peek ruled out 30, leaving 2."
}

test "a card shows its street, and what a peek there would have told her" {
  tab = open_replay()
  tab.click(css("li:nth-child(2) .lesson"))
  wait(2s)
  expect caption(tab) == "You missed poplars on both sides, blue lamps, moon to the right."
  expect map_note(tab)
    == "After this corner, 2 places fit. A peek would have ruled out 1, leaving only the real one."
  expect mark_at(tab, 1, 0.66) == "red" and mark_at(tab, 3.02, 1.63) == "green"
}

test "the replay crosses out the lanes that a peek ruled out, and not the car's own" {
  tab = open_replay()
  tab.type("Time in the replay", "6000")
  wait(1s)
  expect mark_at(tab, 0.286, 0) == "cross" and mark_at(tab, 0.714, 1) != "cross"
  expect mark_at(tab, 0.286, 1) == "red" and mark_at(tab, 2.286, 2) == "nothing"
}

test "the replay stops at the end, and Play starts it again" {
  tab = open_replay()
  tab.type("Time in the replay", "33000")
  tab.click("Play")
  wait(3s)
  expect tab.value("Time in the replay") == "35000"
  expect caption(tab).starts_with("You missed open sky on the left, our house on the right")
  tab.click("Play")
  expect caption(tab).starts_with("You saw open sky on the left, pines on the right")
}
