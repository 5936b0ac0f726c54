import test_tabs { BrowserTab, css, wait }
import ../playing {
  arrows_of, caption, chosen, map_note, mark_at, open_replay_of, seek, start_ride,
}
import ../rules/planner { plan_ride }

with test_tabs

// She peeks on the first street, and giggles on the second.
fn open_replay() -> BrowserTab {
  tab = start_ride(:grandma, 2)
  tab.press("space")
  tab.press("s")
  wait(12s)
  tab.click("Watch the replay")
  tab
}

test "the replay counts the places that fit, for the whole route" {
  tab = open_replay()

  // The town has 16 streets. Both that have pines on the right let the car turn left twice, but
  // from (3,1) there's no street going west.
  expect tab.texts(css(".tally")) == ["32 → 2 places", "2 places", "1 place", "1 place", "1 place"]
  expect map_note(tab) == "When you woke, 32 places fit. Your peek ruled out 30, leaving 2."
}

test "a card shows its street, and what a peek there would have told her" {
  tab = open_replay()
  tab.click(css("li:nth-child(2) .lesson"))
  wait(2s)
  expect caption(tab) == "You missed poplars on both sides, blue lamps, moon to the right."
  expect map_note(tab)
    == "After this corner, 2 places fit. A peek would have ruled out 1, leaving only the real one."
  expect mark_at(tab, 1, 0.66) == "red" and mark_at(tab, 3.02, 1.63) == "green"
}

test "the replay crosses out the lanes that a peek ruled out, and not the car's own" {
  tab = open_replay()
  tab.type("Time in the replay", "6000")
  wait(1s)
  expect mark_at(tab, 0.286, 0) == "cross" and mark_at(tab, 0.714, 1) != "cross"
  expect mark_at(tab, 0.286, 1) == "red" and mark_at(tab, 2.286, 2) == "nothing"
  expect tab.has_text(css(".moral small"), "crosses are ruled out")
}

test "on a street that she missed, the map shows which places a peek would have left" {
  tab = open_replay_of(:grandma, 2)
  seek(tab, 3500)
  expect map_note(tab) == "When you woke, 32 places fit. A peek would have ruled out 30, leaving 2."

  // All three of these have an arrow, and the first two have pines on the right.
  starts = [(0.0, 1.0), (2.0, 2.0), (1.0, 0.0)]
  expect starts.map(((x, y)) => mark_at(tab, x + 0.43, y + 0.15)) == ["green", "green", "nothing"]
  expect tab.has_text(css(".moral small"), "rings are what a peek would have left")
}

// She never peeks. These are the words under the map on the first street, and on ours.
fn legends(does_settle: Bool) -> List<Text> {
  tab = start_ride(:grandma, 2)
  for _ in 0..4 { tab.press("n") }
  wait(1s)
  if does_settle { tab.press("s") }
  wait(7500ms)
  tab.click("Watch the replay")
  [3500, 31_500].flat_map(time => {
    seek(tab, time)
    tab.texts(css(".moral small"))
  })
}

test "the replay doesn't name a Z if she never settled" {
  set_time_limit(120s)
  expect legends(false) == [
    "Green arrows still fit, and rings are what a peek would have left.",
    "Green arrows still fit.",
  ]
}

test "the replay names the Z if she settled at 29 seconds" {
  set_time_limit(120s)
  expect legends(true) == [
    "Green arrows still fit, rings are what a peek would have left, and Z is where you settled down.",
    "Green arrows still fit, and Z is where you settled down.",
  ]
}

test "the replay plays by itself, half as fast again as the ride" {
  tab = open_replay_of(:grandma, 2)
  wait(11s)
  expect tab.value("Time in the replay") == "16500" and chosen(tab) == ["3"]
}

test "if the browser asks for reduced motion, the replay waits for Play" {
  tab = start_ride(:grandma, 2)
  tab.set_reduced_motion(true)
  tab.press("s")
  wait(12s)
  tab.click("Watch the replay")
  wait(11s)
  expect tab.value("Time in the replay") == "0" and chosen(tab) == ["1"]
  tab.click("Play")
  wait(3s)
  expect tab.value("Time in the replay") == "4500"
}

test "the replay stops at the end, and Play starts it again" {
  tab = open_replay()
  tab.type("Time in the replay", "33000")
  tab.click("Play")
  wait(3s)
  expect tab.value("Time in the replay") == "35000"
  expect caption(tab).starts_with("You missed open sky on the left, our house on the right")
  tab.click("Play")
  expect caption(tab).starts_with("You saw open sky on the left, pines on the right")
}

test "on each street of the replay, the map has an arrow for every other place that fits" {
  set_time_limit(120s)
  ride = plan_ride(:grandma, 36)
  tab = open_replay_of(:grandma, 36)
  for leg in 1..ride.route.size - 1 {
    seek(tab, 7000 * leg + 3000)

    // The real car covers its own arrow.
    var shown = arrows_of(tab)
    shown.add(ride.route[leg])
    expect shown == Set.of(ride.possible_lanes(List.filled(leg + 1, false)))
  }
}

test "the replay warns against a peek on our street, and rings nothing there" {
  tab = open_replay_of(:grandma, 2)
  seek(tab, 35_000)
  expect map_note(tab).ends_with("This is our street, so you were right to keep your eyes shut.")
  expect not tab.has_text(css(".moral"), "peek")
  expect mark_at(tab, -0.15, 1.5) == "nothing"
}

test "a card has a clear gap between “straight” and “turn slept through”" {
  set_time_limit(120s)
  (width, height) = each((1366, 768), (320, 568))
  tab = open_replay_of(:fireworks, 11)
  tab.resize(width, height)
  turn = tab.bounding_box(css("li:nth-child(4) .turn span", text: "straight"))
  missed = tab.bounding_box(css("li:nth-child(4) .missed"))
  expect missed.x - (turn.x + turn.width) >= 8.0
}
