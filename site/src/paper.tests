// Reads the crayon drawings back from their pixels: the map, and the sketches on the cards.
import test_tabs { BrowserTab, TestColor, css, wait }
import ./art/point { Point }
import ./art/shapes { Crayon }
import ./art/sheet { Sheet }
import ./playing {
  colors_at, distance_from, map_canvas, open_replay_of, open_ride, seed_of, start_ride,
}
import ./rules/grid { Heading, Lane }
import ./rules/level { Level }
import ./rules/planner { plan_ride }
import ./rules/town { Bearing, Glimpse, Lamps, Sight, Street, Town }

with test_tabs

// A canvas, by its selector, and its width in the units that it's drawn in.
data Paper { tab: BrowserTab, canvas: Text, width: F64 }

// The colors along a level line. It has several points, since the wax leaves gaps.
fn Paper.row(self, middle: Point, reach: F64, count: Int) -> List<TestColor> {
  points =
    List.filled_by(count, i => middle + Point(reach * (2.0 * F64(i) / F64(count - 1) - 1.0), 0))
  colors_at(@tab, @canvas, points, width: @width).filter(pixel => pixel.a > 60)
}

fn has_color(row: [TestColor], color: Str) -> Bool {
  row.any(pixel => distance_from(pixel, color) < 30.0)
}

// Names a picture by the crayons that go across it, a little above its middle.
fn Paper.sight_at(self, center: Point, size: F64) -> Sight? {
  row = @row(center - Point(0, 0.07 * size), 0.36 * size, 17)
  if row.is_empty() { return :sky }
  sight_drawn_in(Crayon.all.filter(crayon => has_color(row, crayon.color)))
}

fn sight_drawn_in(crayons: [Crayon]) -> Sight? {
  if crayons.has(:green) { return :oaks }
  if crayons.has(:pine) { return :pines }
  if crayons.has(:lime) { return :poplars }
  if crayons.has(:purple) { return :steeple }
  if crayons.has(:teal) { return :water_tower }
  if crayons.has(:red) {
    return if crayons.has(:black) or crayons.has(:yellow) { :clock_tower } else { :home }
  }

  if crayons.has(:pink) { return :windmill }
  if crayons.has(:brown) { return :wires }
  if crayons.has(:black) { :mast } else { none }
}

fn Paper.lamps_at(self, middle: Point) -> Lamps? {
  row = @row(middle, 2, 3)
  if has_color(row, Crayon.orange.color) { return :orange }
  if has_color(row, Crayon.blue.color) { :blue } else { none }
}

fn Paper.has_moon_at(self, center: Point, radius: F64) -> Bool {
  has_color(@row(center, radius / 2.0, 5), "#e8b100")
}

// Each gap between two junctions has a line of its lamps' color, or none if it has no street.
fn expect_streets(map: Paper, level: Level, town: Town) {
  for x in 0..level.columns {
    for y in 0..level.rows {
      for lane in [Lane(x, y, :east), Lane(x, y, :south)] {
        expect map.lamps_at(Sheet(town).along(lane, 0.2)) == town.streets.get(lane)?.lamps
      }
    }
  }
}

fn map_of(level: Level, seed: Int) -> Paper {
  Paper { tab: open_ride(level, seed), canvas: map_canvas, width: 800 }
}

test "the map has every street and sight of the town, and no others" {
  set_time_limit(120s)
  town = plan_ride(:seaside, 5188).town
  expect Sight.all.all(sight => town.streets.any((_, street) => street.right == sight))

  (map, sheet) = (map_of(:seaside, 5188), Sheet(town))
  for lane, street in town.streets {
    expect map.sight_at(sheet.beside(lane), sheet.icon_size()) == street.right
  }

  expect_streets(map, :seaside, town)
}

test "the red ring is round our house" {
  town = plan_ride(:grandma, 2).town
  (map, sheet) = (map_of(:grandma, 2), Sheet(town))
  ringed = town.streets.keys().filter(lane => {
    top = sheet.beside(lane) - Point(0, 0.65 * sheet.icon_size())
    has_color(map.row(top, 8, 5), Crayon.red.color)
  })

  expect ringed == [Lane(0, 1, :south)]
}

test "another ride on the same night gets its own map, and its own replay" {
  set_time_limit(120s)
  tab = open_replay_of(:grandma, 2)
  tab.click("Another ride")
  ride = plan_ride(:grandma, seed_of(tab))
  expect_streets(Paper { tab, canvas: map_canvas, width: 800 }, :grandma, ride.town)

  tab.click("Shut your eyes")
  tab.press("s")
  wait(12s)
  tab.click("Watch the replay")
  counts =
    List.filled_by(ride.route.size, leg => ride.possible_lanes(List.filled(leg + 1, false)).size)
  expect tab.texts(css(".tally")) == counts.map(count => count.with_noun("place", "places"))
}

table edge_toward(heading: Heading) -> Point {
  :north => Point(400, 34)
  :east  => Point(766, 300)
  :south => Point(400, 566)
  :west  => Point(34, 300)
}

test "the map has the moon in the east, unless it's cloudy" {
  level = each(Level.grandma, Level.wedding)
  map = map_of(level, 2)
  moons = Heading.all.filter(heading => map.has_moon_at(edge_toward(heading), 24))
  expect moons == if level.is_cloudy { [] } else { [Heading.east] }
}

// In a sketch, the car is going up the page.
table edge_of_sketch(bearing: Bearing) -> Point {
  :ahead  => Point(80, 11)
  :right  => Point(148, 50)
  :behind => Point(80, 90)
  :left   => Point(12, 50)
}

fn sketch_on_card(tab: BrowserTab, leg: Int) -> Glimpse? {
  sketch_in(tab, ".cards li:nth-child({leg + 1})")
}

fn sketch_in(tab: BrowserTab, holder: Str) -> Glimpse? {
  sketch = Paper { tab, canvas: "{holder} .sketch", width: 160 }
  moons = Bearing.all.filter(bearing => sketch.has_moon_at(edge_of_sketch(bearing), 9))
  if moons.size > 1 { return none }
  street = Street {
    left: try sketch.sight_at(Point(47, 52), 48),
    right: try sketch.sight_at(Point(113, 52), 48),
    lamps: try sketch.lamps_at(Point(80, 55)),
  }

  Glimpse { street, moon: moons.first() }
}

// These peeks have the moon in all four places and behind clouds, and lamps of both colors.
const outings: List<(Level, Int, List<Int>)> = [
  (:grandma, 2, [0, 1]),
  (:grandma, 2, [2, 3]),
  (:seaside, 5188, [1]),
]

test "each card's sketch is of its own glimpse, during the ride and in the replay" {
  set_time_limit(120s)
  (level, seed, legs) = each(outings)
  ride = plan_ride(level, seed)
  tab = start_ride(level, seed)
  wait(1s)
  for leg in 0..=legs[legs.size - 1] {
    if leg > 0 { wait(7s) }
    if legs.has(leg) { tab.press("space") }
  }

  glimpses = legs.map(leg => ride.town.glimpse(ride.route[leg]))
  expect tab.count(css(".cards .sketch")) == legs.size
  expect legs.map(leg => sketch_on_card(tab, leg)) == glimpses

  tab.press("s")
  wait(12s)
  tab.click("Watch the replay")
  expect tab.count(css(".cards .sketch")) == legs.size
  expect legs.map(leg => sketch_on_card(tab, leg)) == glimpses
}

test "on a phone, the sketch by the picture follows the chosen card" {
  ride = plan_ride(:seaside, 9)
  tab = open_ride(:seaside, 9)
  tab.resize(375, 667)
  for key in ["enter", "space"] { tab.press(key) }
  wait(8s)
  tab.press("space")
  expect sketch_in(tab, ".chosen") == ride.town.glimpse(ride.route[1])
  tab.click(css("li:nth-child(1) .street-card"))
  expect sketch_in(tab, ".chosen") == ride.town.glimpse(ride.route[0])
  wait(7s)
  tab.click(css("li:nth-child(3) .street-card"))
  expect tab.texts(css(".chosen > *")) == ["Number 3", "No peek"]
}
