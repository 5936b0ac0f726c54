// On a phone, all that she needs has to be in view without scrolling.
import test_tabs { BoundingBox, BrowserTab, css, open_blank_tab, wait }
import ./playing { map_note, open_ride, play_to_street, stars_of, start_ride, tap_street }
import ./rules/grid { Lane }

with test_tabs

pub data Phone { tab: BrowserTab, width: F64, height: F64 }

fn open_phone(width: Int, height: Int, town: Int = 5188, night: Int = 5) -> Phone {
  tab = open_blank_tab()
  tab.resize(width, height)
  tab.visit("/?night={night}&town={town}")
  tab.set_frame_rate(2)
  Phone { tab, width: F64(width), height: F64(height) }
}

fn Phone.shows_all_of(self, target: Str) -> Bool {
  box = @tab.bounding_box(target)
  0.0 <= box.x and box.x + box.width <= @width and 0.0 <= box.y and box.y + box.height <= @height
}

// Whether it's all in view, with none of it under the buttons.
pub fn Phone.shows_clear(self, target: Str) -> Bool {
  @shows_all_of(target)
    and not @tab.bounding_box(target).overlaps(@tab.bounding_box(css(".controls")))
}

const chosen_sketch = ".chosen .sketch"

test "on a phone that's held sideways, the ride begins with the whole map in view" {
  phone = open_phone(844, 390)
  phone.tab.press("enter")
  expect phone.tab.is_visible("Peek") and phone.shows_all_of(css(".paper"))
}

test "the buttons fit the narrowest phone" {
  phone = open_phone(320, 568)
  phone.tab.click("Shut your eyes")
  phone.tab.press("p")
  phone.expect_four_buttons()
}

// The ride is paused. Each button is whole, and clear of the map and of the one before it.
fn Phone.expect_four_buttons(self) {
  labels = ["Peek", "Settle down", "Skip", "Drive on"]
  for i, label in labels {
    box = @tab.bounding_box(label)
    expect @shows_all_of(label) and not @tab.overflows_horizontally(label)
    expect not box.overlaps(@tab.bounding_box(css(".paper")))
    expect i == 0 or not box.overlaps(@tab.bounding_box(labels[i - 1]))
  }

  expect not @tab.overflows_horizontally(css(".controls"))
}

test "the buttons fit other screens too, and stay put when a skip ends a pause" {
  set_time_limit(120s)
  phone = open_phone(1366, 768)
  tab = phone.tab
  tab.press("enter")
  (width, height) =
    each((375, 667), (568, 320), (740, 900), (768, 1024), (920, 700), (1110, 768), (1366, 768))
  tab.resize(width, height)
  tab.press("p")
  Phone { tab, width: F64(width), height: F64(height) }.expect_four_buttons()
  paused = tab.bounding_box("Skip")
  tab.click("Skip")
  expect tab.is_visible("Pause") and tab.bounding_box("Skip") == paused
}

test "two streets on, she can still see what number 2 had, and the replay's map is clear" {
  set_time_limit(120s)
  (width, height) = each((375, 667), (844, 390))
  phone = open_phone(width, height, town: 9)
  tab = phone.tab
  for key in ["enter", "space"] { tab.press(key) }
  wait(8s)
  tab.press("space")
  wait(14s)
  expect tab.has_text(css(".note"), "Tap the street where you saw number 2.")
  for target in [css(".paper"), "Mute", css(chosen_sketch)] { expect phone.shows_clear(target) }
  expect phone.shows_all_of(css(".controls"))
  expect tab.name_of(css(chosen_sketch)) == "oaks on the left, open sky on the right, blue lamps"

  tab.press("s")
  wait(10s)
  tab.click("Watch the replay")
  expect phone.shows_clear(css(".paper"))
}

// What's left for the page on some common phones, each way up, with the browser's bars and without.
pub const sizes: List<(Int, Int)> = [
  (320, 568), (360, 640), (375, 553), (375, 667), (390, 750), (667, 331), (740, 360), (844, 340),
  (932, 430),
]

// The smallest two, with the browser's bars.
pub const short_sizes: List<(Int, Int)> = [(320, 454), (360, 512)]

test "on any phone, a ride has the picture, the map and every button in view" {
  set_time_limit(120s)
  (width, height) = each(sizes)
  phone = open_phone(width, height)
  tab = phone.tab

  // She has scrolled down to read the instructions, and has a long note under the map.
  tab.scroll_by(css(".picture"), 0, 400)
  wait(1s)
  for key in ["enter", "space", "up", "p"] { tab.press(key) }
  wait(1s)
  for target in [css(".picture"), css(".paper"), "Peek", "Settle down", "Drive on"] {
    expect phone.shows_all_of(target)
  }

  phone.expect_four_buttons()
  expect tab.bounding_box("Peek").y == tab.bounding_box("Drive on").y
  expect not tab.bounding_box(css(".paper")).overlaps(tab.bounding_box(css(".controls")))
  expect not tab.overflows_horizontally(css("html"))
  expect not tab.overflows_horizontally(css(".controls"))

  tab.press("s")
  wait(12s)
  expect phone.shows_all_of(css("figcaption h2")) and phone.shows_all_of("Watch the replay")
}

fn is_inside(inner: BoundingBox, outer: BoundingBox) -> Bool {
  outer.x <= inner.x
    and inner.x + inner.width <= outer.x + outer.width
    and outer.y <= inner.y
    and inner.y + inner.height <= outer.y + outer.height
}

// These, the picture, the map and the buttons are all in view, and none is over another. The
// picture has room for its words, and the map is large enough to tap.
fn Phone.expect_whole(self, others: [Str]) {
  (picture, map) = (@tab.bounding_box(css(".picture")), @tab.bounding_box(css(".paper")))
  boxes = [picture, map, @tab.bounding_box(css(".controls"))]
    + others.flat_map(it => @tab.bounding_boxes(it))
  screen = BoundingBox { x: 0, y: 0, width: @width, height: @height }
  for i, box in boxes {
    expect is_inside(box, screen) and not boxes[..i].any(other => box.overlaps(other))
  }

  expect @tab.bounding_boxes(css("figcaption > *")).all(words => is_inside(words, picture))
  expect map.width >= 240.0 and not @tab.overflows_horizontally(css("html, .controls, .note"))
}

fn Phone.expect_whole_ride(self) { @expect_whole([css(".note"), css(chosen_sketch), "Mute"]) }

fn Phone.expect_whole_ending(self) { @expect_whole([css(".verdict li")]) }

fn Phone.expect_whole_replay(self) { @expect_whole([]) }

test "on any phone, nothing hides the chosen glimpse, Mute or the map, up to the replay" {
  set_time_limit(120s)
  (width, height) = each(sizes)
  phone = open_phone(width, height)
  tab = phone.tab
  for key in ["enter", "space", "up"] { tab.press(key) }
  wait(7500ms)
  tab.press("space")
  phone.expect_whole_ride()

  // She may have to scroll to reach a card.
  tab.scroll_by(css(".picture"), 0, 400)
  tab.click(css("li:first-child .street-card"))
  phone.expect_whole_ride()
  expect tab.name_of(css(chosen_sketch)) == tab.name_of(css("li:first-child .sketch"))

  // The note is longest once the crayon is put away.
  tab.press("s")
  phone.expect_whole_ride()
  wait(9500ms)
  expect phone.shows_clear(css(".paper"))

  tab.scroll_by(css(".picture"), 0, 400)
  tab.press("enter")
  wait(500ms)
  expect phone.shows_clear(css(".paper")) and phone.shows_all_of("Time in the replay")
}

fn Phone.expect_eight_nights(self) {
  expect not @tab.overflows_horizontally(css("html"))
    and not @tab.overflows_horizontally(css(".nights"))
  boxes = List.filled_by(8, i => @tab.bounding_box(css(".nights button:nth-child({i + 1}) .stars")))
  expect boxes[0].x >= 0.0 and boxes[7].x + boxes[7].width <= @width
  for i in 1..8 { expect boxes[i].x > boxes[i - 1].x + boxes[i - 1].width }
}

test "on any phone, the eight nights fit, and the practice drive's map is next to its sky" {
  set_time_limit(120s)
  (width, height) = each(sizes)
  phone = open_phone(width, height, night: 7)
  phone.expect_eight_nights()
  (sky, map) = (phone.tab.bounding_box(css(".picture")), phone.tab.bounding_box(css(".paper")))
  expect map.y <= sky.y + sky.height + 10.0 and map.y + map.height - sky.y <= phone.height - 60.0
}

test "at 375x667, the practice drive's sky and map are in view with the nights and a nap's warning" {
  night = each(1, 8)
  phone = open_phone(375, 667, night: night)
  for target in [".nights", ".picture", ".paper"] { expect phone.shows_clear(css(target)) }
  expect phone.tab.has_text(css("figcaption"), "keep a peek") == (night == 8)
}

// naps.tests has this ride. With no line, an arrow key starts a part on our street.
test "on any phone, a sleepy ride fits with its longest note, and so does its replay" {
  set_time_limit(120s)
  (width, height) = each(sizes)
  phone = open_phone(width, height, town: 57, night: 6)
  tab = phone.tab
  for key in ["enter", "space", "up"] { tab.press(key) }
  wait(30s)
  for key in ["space", "up"] { tab.press(key) }
  tab.click(css("li:first-child .street-card"))
  phone.expect_whole_ride()
  tab.press("s")
  for words in ["put away", "don’t fit", "don’t meet"] { expect tab.has_text(css(".note"), words) }
  phone.expect_whole_ride()

  wait(10s)
  tab.click("Watch the replay")
  wait(500ms)
  expect phone.shows_clear(css(".paper"))
  phone.expect_eight_nights()
}

// She has just settled, 6 seconds before the car stops.
fn Phone.expect_whole_to_the_replay(self, crayon_star: Str) {
  @expect_whole_ride()
  wait(7500ms)
  expect stars_of(@tab).has(crayon_star)
  @expect_whole_ending()
  @tab.click("Watch the replay")
  @expect_whole_replay()
}

const short_phones = short_sizes + [(320, 568), (375, 553)]

test "on a short phone, the buttons hide nothing of night 1, town 2" {
  set_time_limit(120s)
  (width, height) = each(short_phones)
  phone = open_phone(width, height, town: 2, night: 1)
  tab = phone.tab
  tab.click("Shut your eyes")
  wait(1s)
  tab.press("space")
  tap_street(tab, Lane(0, 1, :east))
  phone.expect_whole_ride()
  for _ in 0..4 { tab.press("n") }
  wait(1s)
  tab.press("s")
  phone.expect_whole_to_the_replay("Your crayon line was right")
}

test "nor of night 6, town 25, with its longer words" {
  set_time_limit(120s)
  (width, height) = each(short_phones)
  phone = open_phone(width, height, town: 25, night: 6)
  phone.tab.click("Shut your eyes")
  play_to_street(phone.tab, 8, [1, 4, 5], placings: [
    (1, Lane(0, 0, :east)), (4, Lane(3, 0, :east)),
  ])
  wait(1s)
  phone.tab.press("s")
  phone.expect_whole_to_the_replay("Your crayon line fit every clue")
}

// Upright phones from the smallest up, with the heights on each side of where the layout changes.
const upright_sizes: List<(Int, Int)> = [320, 360, 393, 430].flat_map(width => {
  [454, 480, 512, 544, 545, 600, 640, 700, 783, 784, 932].map(height => (width, height))
})

fn on_each(screens: [(Int, Int)], tab: BrowserTab, check: fn(Phone)) {
  for (width, height) in screens {
    tab.resize(width, height)
    check(Phone { tab, width: F64(width), height: F64(height) })
  }
}

test "on every phone, a ride is whole with the longest note that there is" {
  set_time_limit(120s)
  tab = open_ride(:fireworks, 130)
  for key in ["enter", "space", "n", "n", "n"] { tab.press(key) }
  tap_street(tab, Lane(2, 0, :east))
  tab.click(css("li:first-child .street-card"))
  tap_street(tab, Lane(3, 2, :north))
  tab.press(each("p", "s"))
  expect map_note(tab).ends_with(
    "Number 1, going north, would have a water tower on the left, open sky on the right, orange lamps, moon to the right. The turns don’t fit. The parts don’t meet."
  )
  on_each(sizes + upright_sizes, tab, phone => phone.expect_whole_ride())
}

test "on every phone, the ending is whole with the longest stars, and so is the replay" {
  set_time_limit(120s)
  tab = start_ride(:fireworks, 25)
  play_to_street(tab, 8, [4, 5], placings: [(1, Lane(3, 3, :north)), (4, Lane(3, 0, :east))])
  wait(1s)
  tab.press("s")
  wait(7500ms)
  expect tab.has_text(css(".verdict"), "fit every clue")
  if each(true, false) {
    on_each(sizes + upright_sizes, tab, phone => phone.expect_whole_ending())
  } else {
    tab.click("Watch the replay")
    on_each(sizes + upright_sizes, tab, phone => phone.expect_whole_replay())
  }
}

test "each other ending is whole too, even if she had scrolled down to her cards" {
  set_time_limit(120s)
  (keys, headline) = each(
    ("s", "giggles"),
    ("n n n n space n", "porch light"),
    ("n n n n n s", "eyes move"),
    ("n n n n n", "Shoes on"),
  )
  tab = start_ride(:grandma, 2)
  tab.resize(320, 454)
  for key in keys.words() { tab.press(key) }
  tab.scroll_by(css(".picture"), 0, 400)
  wait(8s)
  expect tab.has_text(css("figcaption h2"), headline)
  on_each(short_sizes + sizes, tab, phone => phone.expect_whole_ending())
}

const share = "Copy a link to this ride"

test "she can read that the link was copied, and start at once, which clears the message" {
  (width, height) = each((375, 667), (320, 454))
  phone = open_phone(width, height)
  tab = phone.tab
  tab.click(share)
  wait(500ms)
  expect tab.has_text(css(".toast"), "Copied.") and phone.shows_clear(css(".toast"))
  tab.tap("Shut your eyes")
  expect tab.is_visible("Peek") and tab.count(css(".toast")) == 0
}

// The widths of the picture and the map: before the ride, during it, and after it.
const widths_by_screen = [
  ((320, 454), (213, 304), (198, 240), (198, 240)),
  ((375, 553), (217, 310), (216, 310), (266, 266)),
  ((375, 667), (274, 359), (265, 359), (342, 342)),
  ((390, 844), (368, 368), (368, 368), (368, 368)),
  ((844, 390), (411, 411), (316, 411), (411, 411)),
  ((1366, 768), (631, 631), (631, 631), (631, 631)),
]

fn expect_widths(tab: BrowserTab, widths: (Int, Int)) {
  expect (tab.bounding_box(css(".picture")).width - F64(widths.0)).abs() <= 1.0
  expect (tab.bounding_box(css(".paper")).width - F64(widths.1)).abs() <= 1.0
}

test "on six screens, the picture and the map have their widths, from the start to the replay" {
  set_time_limit(120s)
  ((width, height), before, during, after) = each(widths_by_screen)
  tab = open_phone(width, height, town: 2, night: 1).tab
  expect_widths(tab, before)
  tab.click("Shut your eyes")
  expect_widths(tab, during)
  tab.press("s")
  wait(9500ms)
  expect_widths(tab, after)
  tab.click("Watch the replay")
  expect_widths(tab, after)
}
