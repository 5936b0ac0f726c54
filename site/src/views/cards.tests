import test_tabs { BrowserTab, css, wait }
import ../playing { caption, start_ride }

// Lucide's corner-up-left, arrow-up and corner-up-right, by the stroke that makes each one's head.
const arrowheads = [
  ("left", "M9 14 4 9l5-5"), ("straight", "M5 12l7-7 7 7"), ("right", "M15 14l5-5-5-5"),
]

// The way that each card's arrow points, and the word under it, from the second card to the fifth.
fn turns_on_cards(tab: BrowserTab) -> List<Text> {
  List.filled_by(4, i => {
    card = ".cards li:nth-child({i + 2}) .turn"
    path = tab.attribute(css("{card} path"), "d") else ""
    arrow = arrowheads.first_where(it => path.contains(it.1))?.0 else "no arrow"
    "{arrow}, {tab.texts(css("{card} span")).join("")}"
  })
}

test "a card's arrow and its word give the turn that the car took" with test_tabs {
  set_time_limit(120s)

  // On its map, this ride goes east, south, south, west and south.
  tab = start_ride(:film, 1564)
  turns: List<Text> = ["right, right", "straight, straight", "right, right", "left, left"]
  wait(22s)
  expect caption(tab) == "Street 4. The car turns right."
  wait(7s)
  expect turns_on_cards(tab) == turns

  tab.press("s")
  wait(12s)
  tab.click("Watch the replay")
  expect turns_on_cards(tab) == turns
}
