// On a phone, all that she needs is in view without scrolling. The promises come first, and each
// test's title begins with the screens that it tries. screens.tests lists those.
import test_tabs { BrowserTab, css, wait }
import ./playing { map_note, open_ride, play_to_street, stars_of, start_ride, tap_street }
import ./rules/grid { Lane }
import ./rules/level { Level }
import ./screens { Screen, all_phones, common_phones, is_inside, open_on, resized, wide_screens }

with test_tabs

const picture = css(".picture")
const map = css(".paper")
const buttons = css(".controls")
const chosen_sketch = css(".chosen .sketch")

// ---- The promises ----

fn expect_ride_fits(screen: Screen) { expect_fit(screen, [css(".note"), chosen_sketch, "Mute"]) }

fn expect_ending_fits(screen: Screen) {
  expect_fit(screen, [css(".verdict li")])
  screen.expect_in_view([css("figcaption h2"), "Watch the replay"])
}

fn expect_replay_fits(screen: Screen) {
  expect_fit(screen, [])
  screen.expect_in_view(["Time in the replay"])
}

// These are in view with the picture, the map and the buttons. The picture has room for its words,
// the map is large enough to tap, and nothing spills out sideways.
fn expect_fit(screen: Screen, others: List<Text>) {
  tab = screen.tab
  screen.expect_in_view([picture, map, buttons] + others)
  frame = tab.bounding_box(picture)
  expect tab.bounding_boxes(css("figcaption > *")).all(words => is_inside(words, frame))
  expect tab.bounding_box(map).width >= 240.0
  expect not tab.overflows_horizontally(css("html, .controls, .note"))
}

// The ride is paused, which gives the buttons their longest words.
fn expect_buttons_fit(screen: Screen) {
  labels: List<Text> = ["Peek", "Settle down", "Skip", "Drive on"]
  screen.expect_in_view(labels + [map])
  for target in labels + [buttons] { expect not screen.tab.overflows_horizontally(target) }
}

// They may be below the screen's edge, but all eight have their stars in one row across it.
fn expect_nights_fit(screen: Screen) {
  expect not screen.tab.overflows_horizontally(css("html, .nights"))
  stars = screen.tab.bounding_boxes(css(".nights .stars"))
  expect stars.size == 8 and stars[0].x >= 0.0 and stars[7].x + stars[7].width <= screen.box.width
  for i in 1..8 { expect stars[i].x > stars[i - 1].x + stars[i - 1].width }
}

// ---- All phones: the longest words, on a page that's resized to each ----

test "on all phones, a ride fits with the longest note that there is" {
  set_time_limit(120s)
  tab = open_ride(:fireworks, 130)
  for key in ["enter", "space", "n", "n", "n"] { tab.press(key) }
  tap_street(tab, Lane(2, 0, :east))
  tab.click(css("li:first-child .street-card"))
  tap_street(tab, Lane(3, 2, :north))
  tab.press(each("p", "s"))
  expect map_note(tab).ends_with(
    "Number 1, going north, would have a water tower on the left, open sky on the right, orange lamps, moon to the right. The turns don’t fit. The parts don’t meet."
  )
  for size in all_phones { expect_ride_fits(resized(tab, size)) }
}

test "on all phones, the ending fits with the longest stars, and so does the replay" {
  set_time_limit(120s)
  tab = start_ride(:fireworks, 25)
  play_to_street(tab, 8, [4, 5], placings: [(1, Lane(3, 3, :north)), (4, Lane(3, 0, :east))])
  wait(1s)
  tab.press("s")
  wait(7500ms)
  expect tab.has_text(css(".verdict"), "fit every clue")
  if each(true, false) {
    for size in all_phones { expect_ending_fits(resized(tab, size)) }
  } else {
    tab.click("Watch the replay")
    for size in all_phones { expect_replay_fits(resized(tab, size)) }
  }
}

// ---- Common phones: whole rides, with their taps and scrolling ----

test "on common phones, the eight nights fit, and the practice drive's map is next to its sky" {
  set_time_limit(120s)
  screen = open_on(each(common_phones), :auntie, 5188)
  expect_nights_fit(screen)
  (sky, paper) = (screen.tab.bounding_box(picture), screen.tab.bounding_box(map))
  expect paper.y <= sky.y + sky.height + 10.0
  expect paper.y + paper.height - sky.y <= screen.box.height - 60.0
}

test "on common phones, a ride fits with its buttons in a row, though she had scrolled down" {
  set_time_limit(120s)
  screen = open_on(each(common_phones), :seaside, 5188)
  tab = screen.tab
  tab.scroll_by(picture, 0, 400)
  wait(1s)
  tab.press("enter")
  expect tab.is_visible("Peek")
  screen.expect_in_view([map])
  for key in ["space", "up", "p"] { tab.press(key) }
  wait(1s)
  expect_ride_fits(screen)
  expect_buttons_fit(screen)
  expect tab.bounding_box("Peek").y == tab.bounding_box("Drive on").y

  tab.press("s")
  wait(12s)
  expect_ending_fits(screen)
}

test "on common phones, choosing a card or opening the replay brings the map back into view" {
  set_time_limit(120s)
  screen = open_on(each(common_phones), :seaside, 5188)
  tab = screen.tab
  for key in ["enter", "space", "up"] { tab.press(key) }
  wait(7500ms)
  tab.press("space")
  expect_ride_fits(screen)

  tab.scroll_by(picture, 0, 400)
  tab.click(css("li:first-child .street-card"))
  expect_ride_fits(screen)
  expect tab.name_of(chosen_sketch) == tab.name_of(css("li:first-child .sketch"))

  // The note is longest once the crayon is put away.
  tab.press("s")
  expect_ride_fits(screen)
  wait(9500ms)
  expect_ending_fits(screen)

  tab.scroll_by(picture, 0, 400)
  tab.press("enter")
  wait(500ms)
  expect_replay_fits(screen)
}

// naps.tests has this ride. With no line, an arrow key starts a part on our street.
test "on common phones, a sleepy ride fits with a long note, and so does its replay" {
  set_time_limit(120s)
  screen = open_on(each(common_phones), :fireworks, 57)
  tab = screen.tab
  for key in ["enter", "space", "up"] { tab.press(key) }
  wait(30s)
  for key in ["space", "up"] { tab.press(key) }
  tab.click(css("li:first-child .street-card"))
  expect_ride_fits(screen)
  tab.press("s")
  for words in ["put away", "don’t fit", "don’t meet"] { expect tab.has_text(css(".note"), words) }
  expect_ride_fits(screen)

  wait(10s)
  tab.click("Watch the replay")
  wait(500ms)
  expect_replay_fits(screen)
  expect_nights_fit(screen)
}

// She has just turned into our street.
fn expect_win_fits(screen: Screen, crayon_star: Str) {
  wait(1s)
  screen.tab.press("s")
  expect_ride_fits(screen)
  wait(7500ms)
  expect stars_of(screen.tab).has(crayon_star)
  expect_ending_fits(screen)
  screen.tab.click("Watch the replay")
  expect_replay_fits(screen)
}

test "on common phones, a win of night 1, town 2 fits, from her first tap to the replay" {
  set_time_limit(120s)
  screen = open_on(each(common_phones), :grandma, 2)
  tab = screen.tab
  tab.click("Shut your eyes")
  wait(1s)
  tab.press("space")
  tap_street(tab, Lane(0, 1, :east))
  expect_ride_fits(screen)
  for _ in 0..4 { tab.press("n") }
  expect_win_fits(screen, "Your crayon line was right")
}

test "on common phones, a win of night 6, town 25 fits, with the crayon star's longer words" {
  set_time_limit(120s)
  screen = open_on(each(common_phones), :fireworks, 25)
  screen.tab.click("Shut your eyes")
  placings = [(1, Lane(0, 0, :east)), (4, Lane(3, 0, :east))]
  play_to_street(screen.tab, 8, [1, 4, 5], placings: placings)
  expect_win_fits(screen, "Your crayon line fit every clue")
}

test "on common phones, each losing ending fits, though she had scrolled down to her cards" {
  set_time_limit(120s)
  (keys, headline) = each(
    ("s", "giggles"),
    ("n n n n space n", "porch light"),
    ("n n n n n s", "eyes move"),
    ("n n n n n", "Shoes on"),
  )
  tab = start_ride(:grandma, 2)
  tab.resize(320, 454)
  for key in keys.words() { tab.press(key) }
  tab.scroll_by(picture, 0, 400)
  wait(8s)
  expect tab.has_text(css("figcaption h2"), headline)
  for size in common_phones { expect_ending_fits(resized(tab, size)) }
}

// ---- Other screens ----

test "on wide screens, 375x667 and 568x320, the buttons fit, and stay put when a skip ends a pause" {
  set_time_limit(120s)
  tab = open_on((1366, 768), :seaside, 5188).tab
  tab.press("enter")
  screen = resized(tab, each(wide_screens + [(375, 667), (568, 320)]))
  tab.press("p")
  expect_buttons_fit(screen)
  paused = tab.bounding_box("Skip")
  tab.click("Skip")
  expect tab.is_visible("Pause") and tab.bounding_box("Skip") == paused
}

test "at 375x667 and 844x390, she can still see what number 2 had when she's two streets on" {
  set_time_limit(120s)
  screen = open_on(each((375, 667), (844, 390)), :seaside, 9)
  tab = screen.tab
  for key in ["enter", "space"] { tab.press(key) }
  wait(8s)
  tab.press("space")
  wait(14s)
  expect tab.has_text(css(".note"), "Tap the street where you saw number 2.")
  expect_ride_fits(screen)
  expect tab.name_of(chosen_sketch) == "oaks on the left, open sky on the right, blue lamps"

  tab.press("s")
  wait(10s)
  tab.click("Watch the replay")
  expect_replay_fits(screen)
}

test "at 375x667, the practice drive's sky and map are in view with the nights and a nap's warning" {
  level = each(Level.grandma, Level.ferry)
  screen = open_on((375, 667), level, 5188)
  screen.expect_in_view([css(".nights"), picture, map, buttons])
  expect screen.tab.has_text(css("figcaption"), "keep a peek") == (level == :ferry)
}

test "at 375x667, the page is never too wide, and a ride begins with the buttons below the map" {
  screen = resized(open_ride(:grandma, 2), (375, 667))
  tab = screen.tab
  expect not tab.overflows_horizontally(css("html"))
  tab.click("Shut your eyes")
  screen.expect_in_view([map, buttons])
  expect tab.bounding_box(map).y < tab.bounding_box(buttons).y
  expect not tab.overflows_horizontally(css("html"))
}

test "at 390x800, the map doesn't cover the starting button" {
  tab = open_ride(:grandma, 2)
  tab.resize(390, 800)
  tab.point_at("Shut your eyes", 100, 20)
  tab.pointer_down()
  tab.pointer_up()
  expect tab.is_visible("Settle down")
}

// Each screen has the widths of the picture and the map before the ride, during it, and after it.
const widths_by_screen = [
  ((320, 454), (213, 304), (198, 240), (198, 240)),
  ((375, 553), (217, 310), (216, 310), (266, 266)),
  ((375, 667), (274, 359), (265, 359), (342, 342)),
  ((390, 844), (368, 368), (368, 368), (368, 368)),
  ((844, 390), (411, 411), (316, 411), (411, 411)),
  ((1366, 768), (631, 631), (631, 631), (631, 631)),
]

fn expect_widths(tab: BrowserTab, widths: (Int, Int)) {
  expect (tab.bounding_box(picture).width - F64(widths.0)).abs() <= 1.0
  expect (tab.bounding_box(map).width - F64(widths.1)).abs() <= 1.0
}

test "on six screens, the picture and the map have their widths, from the start to the replay" {
  set_time_limit(120s)
  (size, before, during, after) = each(widths_by_screen)
  tab = open_on(size, :grandma, 2).tab
  expect_widths(tab, before)
  tab.click("Shut your eyes")
  expect_widths(tab, during)
  tab.press("s")
  wait(9500ms)
  expect_widths(tab, after)
  tab.click("Watch the replay")
  expect_widths(tab, after)
}
