import test_tabs { BrowserTab, css, wait }
import ../playing {
  colors_at, map_canvas, map_note, mark_at, on_map, open_ride, start_ride, tap_street,
}
import ../rules/grid { Lane }

with test_tabs

test "the map has each street in its lamps' color, and each sight on its own side" {
  tab = open_ride(:grandma, 2)
  streets = colors_at(tab, map_canvas, [on_map(tab, 0.5, 1), on_map(tab, 0.5, 0)])
  expect streets[0].b > streets[0].r + 100 and streets[1].r > streets[1].b + 100

  // The first street has pines to the south, and the third has a red clock tower there.
  sights = colors_at(tab, map_canvas, [on_map(tab, 0.56, 1.22), on_map(tab, 0.5, 0.28)])
  expect sights[0].g > sights[0].r + 50 and sights[1].r > sights[1].g + 100

  // Neither has anything to the north, and there's no street between (2,1) and (3,1).
  blanks = [on_map(tab, 0.56, 0.8), on_map(tab, 0.5, -0.2), on_map(tab, 2.5, 1)]
  expect colors_at(tab, map_canvas, blanks).all(pixel => pixel.a == 0)
}

const teddy_helps = "Tonight Teddy helps, with a green arrow wherever the car could be."
const moon_helps = "The moon stays in the east, so it tells you which way you’re going."
const nothing_helps = "It’s cloudy, so there’s no moon to steer by."

test "before the ride, the note gives the night's title, and what there is to steer by" {
  tab = open_ride(:grandma, 2)
  for (number, title, help) in [
    (1, "Home from Grandma’s", teddy_helps),
    (2, "After swimming", moon_helps),
    (3, "The late film", moon_helps),
    (4, "The wedding", nothing_helps),
    (5, "Back from the seaside", nothing_helps),
    (6, "After the fireworks", teddy_helps),
    (7, "The long way from Auntie’s", moon_helps),
    (8, "The last ferry", nothing_helps),
  ] {
    if number > 1 { tab.click("Night {number}, 0 stars") }
    expect map_note(tab) == "{title}. A street’s color is the color of its lamps. {help}"
  }
}

test "a tap places the latest glimpse, and her line follows the turns from there" {
  tab = start_ride(:grandma, 2)
  tab.press("space")
  wait(13s)
  expect map_note(tab) == "Tap the street where you saw number 1. Tap it again to turn round."
  tap_street(tab, Lane(0, 1, :east))
  wait(1s)
  expect map_note(tab)
    == "Number 1, going east, would have open sky on the left, pines on the right, blue lamps, moon ahead."
  expect mark_at(tab, 0.6, 1) == "purple" and mark_at(tab, 1, 0.6) == "purple"
  expect mark_at(tab, 1, 1.5) == "nothing"

  tab.click("Rub out")
  wait(1s)
  expect mark_at(tab, 0.6, 1) == "nothing"
}

test "a second tap turns the guess round, and she's told if the turns don't fit" {
  tab = start_ride(:grandma, 2)
  tab.press("space")
  wait(8s)
  tap_street(tab, Lane(1, 0, :east))
  expect map_note(tab).ends_with("moon ahead. The turns don’t fit.")
  tap_street(tab, Lane(1, 0, :east))
  expect map_note(tab)
    == "Number 1, going west, would have poplars on the left, oaks on the right, blue lamps, moon behind."
}

test "a second tap turns the guess round, even if a corner came between the two" {
  tab = start_ride(:grandma, 2)
  wait(6s)
  tap_street(tab, Lane(1, 1, :west))
  expect map_note(tab).starts_with("Number 1, going west")
  wait(2s)
  tap_street(tab, Lane(1, 1, :west))
  expect map_note(tab).starts_with("Number 1, going east")

  tab.click("Rub out")
  expect map_note(tab).starts_with("Tap the street that you think is number 2.")
}

test "however she began her line, a corner doesn't change what her next tap or arrow does" {
  set_time_limit(120s)
  (beginning, next) = (each("peek", "card", "neither"), each("tap", "arrow"))
  tab = start_ride(:grandma, 2)
  if beginning == "peek" { tab.press("space") }
  if beginning == "card" { tab.click(css(".street-card")) }
  tap_street(tab, Lane(0, 1, :east))
  wait(8s)
  expect tab.texts(css(".street-card[aria-pressed=true] b")) == ["1"]
  if next == "tap" { tap_street(tab, Lane(0, 1, :east)) } else { tab.press("left") }
  expect map_note(tab).starts_with("Number 1, going west, would have pines on the left")
}

test "tapping the street of a second peek doesn't spoil a line that's already right" {
  tab = start_ride(:grandma, 2)
  tab.press("space")
  tap_street(tab, Lane(0, 1, :east))
  wait(8s)
  tab.press("space")
  tap_street(tab, Lane(1, 1, :north))
  expect map_note(tab).starts_with("Number 2, going north")
  tap_street(tab, Lane(1, 1, :north))
  expect map_note(tab).starts_with("Number 2, going south")
}

test "a card chooses which street a tap is about" {
  tab = start_ride(:grandma, 2)
  wait(15s)
  expect map_note(tab).starts_with("Tap the street that you think is number 3.")
  tab.click(css("li:nth-child(2) .street-card"))
  tap_street(tab, Lane(1, 1, :north))
  expect map_note(tab).starts_with("Number 2, going north, would have poplars on both sides")
}

test "the arrow keys move the crayon" {
  tab = start_ride(:grandma, 2)
  tap_street(tab, Lane(0, 1, :east))
  tab.press("up")
  tab.press("left")
  expect map_note(tab).starts_with("Number 1, going west, would have a clock tower on the left")
}

test "an arrow key starts a line, turns it round, and does nothing where no street goes" {
  tab = start_ride(:grandma, 2)
  tab.press("up")
  expect map_note(tab)
    .starts_with("Number 1, going south, would have open sky on the left, our house on the right")
  tab.press("up")
  turned = map_note(tab)
  expect turned.starts_with("Number 1, going north, would have our house on the left")
  tab.press("left")
  expect map_note(tab) == turned
}

test "a tap before the ride draws nothing" {
  tab = open_ride(:grandma, 2)
  tap_street(tab, Lane(0, 1, :east))
  tab.click("Shut your eyes")
  expect map_note(tab).starts_with("Tap the street")
}

test "on the first night, Teddy's arrows show where the car could be" {
  tab = start_ride(:grandma, 2)
  wait(2s)
  tab.press("p")
  wait(1s)

  // Every car is 17 of the 70 meters along its street, and keeps a little to the right.
  expect mark_at(tab, 0.26, 1.02) == "green" and mark_at(tab, 0.26, 0.02) == "green"
  tab.press("space")
  tab.press("p")
  wait(1s)
  expect mark_at(tab, 0.26, 1.02) == "green" and mark_at(tab, 2.26, 2.02) == "green"
  expect mark_at(tab, 0.26, 0.02) == "nothing"
}

// On the second night, this line crosses the middle of a street on each side of town.
fn has_marks_across_middle(tab: BrowserTab) -> Bool {
  middle = List.filled_by(100, i => Point(8.0 * F64(i), 300))
  colors_at(tab, ".marks", middle).any(pixel => pixel.a > 0)
}

test "on later nights, the map gives nothing away" {
  tab = open_ride(:grandma, 2)
  tab.click("Night 2, 0 stars")
  tab.click("Shut your eyes")

  // Any arrows would be halfway along their streets by now.
  wait(4s)
  expect not has_marks_across_middle(tab)
}

test "the real route shows only when the night is over" {
  tab = start_ride(:grandma, 2)
  tab.press("s")
  wait(7s)
  expect mark_at(tab, 0.6, 1) == "nothing"
  wait(2s)
  expect mark_at(tab, 0.6, 1) == "red"
}
