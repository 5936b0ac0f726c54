// The page tests' helpers. Most of those tests play night 1, town 2, which was read off its map by
// hand. It takes 35 seconds.
//
//   1. East from (0,1), with pines on the right. So has the street that goes east from (2,2).
//   2. Left, and north between poplars.
//   3. Left, and west past a clock tower on the left, under orange lamps.
//   4. Left, and south between another clock tower and some oaks.
//   5. Straight on, to our house on the right.
import test_tabs { BrowserTab, TestColor, css, open_tab, wait }
import ./art/point { Point }
import ./art/sheet { Sheet, direction_of }
import ./rules/grid { Lane }
import ./rules/level { Level }
import ./rules/planner { plan_ride }
import ./rules/town { Town }

// Two towns of night 4, and two of night 8, whose rides seem the same to her. The shorter ride of
// each pair comes first, and twins.tests checks what they share.
pub const twin_seeds = [1176, 1987]
pub const sleepy_twin_seeds = [413, 772]

pub fn open_ride(level: Level, seed: Int) -> BrowserTab {
  tab = open_tab("/?night={level.number()}&town={seed}")
  tab.set_frame_rate(2)
  tab
}

pub fn start_ride(level: Level, seed: Int) -> BrowserTab {
  tab = open_ride(level, seed)
  tab.click("Shut your eyes")
  tab
}

// Skips from the first street to this one. On the way, and when she gets there, she peeks on the
// streets that have these numbers, and places these on the map.
pub fn play_to_street(tab: BrowserTab, last: Int, peeks: [Int], placings: [(Int, Lane)] = []) {
  for number in 1..=last {
    if number > 1 { tab.press("n") }
    if peeks.has(number) { tab.press("space") }
    for (placed, lane) in placings {
      if placed != number { continue }
      tab.click(css("li:nth-child({number}) .street-card"))
      tap_street(tab, lane)
    }
  }
}

// She settles down at once, so the replay comes eight seconds later, and has the whole route.
pub fn open_replay_of(level: Level, seed: Int) -> BrowserTab {
  tab = start_ride(level, seed)
  tab.press("s")
  wait(12s)
  tab.click("Watch the replay")
  tab
}

pub fn seek(tab: BrowserTab, time: Int) {
  tab.type("Time in the replay", "{time}")
  wait(500ms)
}

pub fn caption(tab: BrowserTab) -> Text { tab.texts(css("figcaption > *")).join(" | ") }

pub fn cards(tab: BrowserTab) -> List<Text> { tab.texts(css(".turn span")) }

pub fn chosen(tab: BrowserTab) -> List<Text> { tab.texts(css(".street-card[aria-pressed=true] b")) }

// The words of the stars that she earned, of the three that an ending lists.
pub fn stars_of(tab: BrowserTab) -> List<Text> {
  expect tab.count(css(".verdict li")) == 3
  tab.texts(css(".verdict li.earned"))
}

pub fn map_note(tab: BrowserTab) -> Text { tab.texts(css(".note p")).join(" | ") }

// The town that the tab's address asks for.
fn town_in(tab: BrowserTab) -> Town {
  numbers = tab.address().split('&').list().filter_map(part => part.cut('=').1?.to_int())
  [night, seed] = numbers[..] else panic("the address has a night and a town")
  plan_ride(Level.numbered(night) else panic("there's such a night"), seed).town
}

// Taps this lane's street on the map, toward the end that the lane leads to.
pub fn tap_street(tab: BrowserTab, lane: Lane) {
  scale = tab.bounding_box(css(".paper")).width / 800.0
  point = Sheet(town_in(tab)).along(lane, 0.7) * scale
  tab.point_at(css(".paper"), point.x, point.y)
  tab.pointer_down()
  tab.pointer_up()
}

// Where a place on the town's grid is on the map, in the units that it's drawn in.
pub fn on_map(tab: BrowserTab, x: F64, y: F64) -> Point {
  sheet = Sheet(town_in(tab))
  sheet.origin + Point(x, y) * sheet.block
}

// The canvas with the town on it, which lies under the marks.
pub const map_canvas = "[role=img][aria-label='A crayon map of town']"

// The colors at some points of a canvas, in the units that it was drawn in.
pub fn colors_at(
  tab: BrowserTab,
  canvas: Str,
  points: [Point],
  width: F64 = 800.0,
) -> List<TestColor> {
  scale = tab.bounding_box(css(canvas)).width / width
  points.map(point => tab.color_at(css(canvas), point.x * scale, point.y * scale))
}

// Names the mark at a place on the grid, by its color.
pub fn mark_at(tab: BrowserTab, x: F64, y: F64) -> Text {
  color = colors_at(tab, ".marks", [on_map(tab, x, y)])[0]
  if color.a == 0 { return "nothing" }
  if color.b > color.g + 50 { return "purple" }
  if color.r > color.g + 80 { return "red" }
  if color.g > color.r + 50 { "green" } else if color.r < 100 { "cross" } else { "edge" }
}

// The lanes that have a green arrow, three seconds after a corner began. An arrow is then 20 of the
// 70 meters along its lane, and keeps 1.5 meters to the right.
pub fn arrows_of(tab: BrowserTab) -> Set<Lane> {
  town = town_in(tab)
  (lanes, sheet) = (town.streets.keys(), Sheet(town))
  aside = sheet.block * 1.5 / 70.0
  spots = lanes.map(lane => sheet.along(lane, 0.3) + direction_of(lane.heading).to_right() * aside)
  var found = Set<Lane>()
  for i, pixel in colors_at(tab, ".marks", spots) {
    if distance_from(pixel, "#0a7a3c") < 30.0 { found.add(lanes[i]) }
  }

  found
}

// How far a pixel is from a color such as "#ffab45", with `share` of another mixed in.
pub fn distance_from(
  pixel: TestColor,
  color: Str,
  other: Str = "#000000",
  share: F64 = 0.0,
) -> F64 {
  channels = [(pixel.r, 1), (pixel.g, 3), (pixel.b, 5)]
  channels.sum(((seen, at)) => {
    (F64(seen) - channel_of(color, at) * (1.0 - share) - channel_of(other, at) * share).abs()
  })
}

fn channel_of(color: Str, at: Int) -> F64 {
  F64(color[at..at + 2].parse_digits(16) else panic("a color has six hex digits"))
}

// The page deals each new ride at random, and its link says which town that was.
pub fn seed_of(tab: BrowserTab) -> Int {
  tab.click("Copy a link to this ride")
  wait(500ms)
  (tab.copied() else "").cut_last('=').1?.to_int() else panic("a link ends with its town")
}
