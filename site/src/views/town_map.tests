import test_tabs { css, wait }
import ../playing { map_note, mark_at, open_known_ride, start_known_ride, tap_map }

with test_tabs

test "a tap places the latest glimpse, and her line follows the turns from there" {
  tab = start_known_ride()
  tab.press("space")
  wait(13s)
  expect map_note(tab) == "Tap the street where you saw number 1. Tap it again to turn round."
  tap_map(tab, 0.7, 1)
  wait(1s)
  expect map_note(tab)
    == "Number 1, going east, would have open sky on the left, pines on the right, blue lamps, moon ahead."
  expect mark_at(tab, 0.6, 1) == "purple" and mark_at(tab, 1, 0.6) == "purple"
  expect mark_at(tab, 1, 1.5) == "nothing"

  tab.click("Rub out")
  wait(1s)
  expect mark_at(tab, 0.6, 1) == "nothing"
}

test "a second tap turns the guess round, and she's told if the turns don't fit" {
  tab = start_known_ride()
  tab.press("space")
  wait(8s)
  tap_map(tab, 1.7, 0)
  expect map_note(tab).ends_with("moon ahead. The turns don’t fit.")
  tap_map(tab, 1.7, 0)
  expect map_note(tab)
    == "Number 1, going west, would have poplars on the left, oaks on the right, blue lamps, moon behind."
}

test "a card chooses which street a tap is about" {
  tab = start_known_ride()
  wait(15s)
  expect map_note(tab).starts_with("Tap the street that you think is number 3.")
  tab.click(css("li:nth-child(2) .street-card"))
  tap_map(tab, 1, 0.3)
  expect map_note(tab).starts_with("Number 2, going north, would have poplars on both sides")
}

test "the arrow keys move the crayon" {
  tab = start_known_ride()
  tap_map(tab, 0.7, 1)
  tab.press("up")
  tab.press("left")
  expect map_note(tab).starts_with("Number 1, going west, would have a clock tower on the left")
}

test "a tap before the ride draws nothing" {
  tab = open_known_ride()
  tap_map(tab, 0.7, 1)
  tab.click("Shut your eyes")
  expect map_note(tab).starts_with("Tap the street")
}

test "on the first night, Teddy's arrows show where the car could be" {
  tab = start_known_ride()
  wait(2s)
  tab.press("p")
  wait(1s)

  // Every car is 17 of the 70 meters along its street, and keeps a little to the right.
  expect mark_at(tab, 0.26, 1.02) == "green" and mark_at(tab, 0.26, 0.02) == "green"
  tab.press("space")
  tab.press("p")
  wait(1s)
  expect mark_at(tab, 0.26, 1.02) == "green" and mark_at(tab, 2.26, 2.02) == "green"
  expect mark_at(tab, 0.26, 0.02) == "nothing"
}
