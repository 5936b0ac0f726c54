// Reads the view through the windows back from its pixels, and compares it with the town. Where to
// look is written out here, in meters from her eyes, and doesn't come from the drawing's code.
import math { pi }
import test_tabs { BrowserTab, TestColor, wait }
import ./art/lens { Spot, project, scale_at }
import ./art/point { Point }
import ./art/shapes { Crayon }
import ./art/sheet { Sheet }
import ./playing { colors_at, distance_from, open_replay_of, open_ride, seed_of, seek }
import ./rules/level { Level }
import ./rules/planner { plan_practice, plan_ride }
import ./rules/ride { Ride }
import ./rules/town { Bearing, Glimpse, Lamps, Sight }

const tours = [(Level.film, 1564), (Level.seaside, 5188)]

fn glimpses_of(ride: Ride) -> List<Glimpse> {
  ride.route.filter_map(lane => ride.town.glimpse(lane))
}

test "between them, the tours pass everything on each side, and have the moon everywhere" {
  glimpses = tours.flat_map(((level, seed)) => glimpses_of(plan_ride(level, seed)))
  expect Sight.all.all(sight => glimpses.any(it => it.street.left == sight))
  expect Sight.all.all(sight => glimpses.any(it => it.street.right == sight))
  expect Lamps.all.all(lamps => glimpses.any(it => it.street.lamps == lamps))
  expect Bearing.all.all(moon => glimpses.any(it => it.moon == moon))
  expect glimpses.any(it => it.moon is none)
}

// The crayon whose color at night this is, however much of the streetlight falls on it.
fn crayon_of(pixel: TestColor) -> Crayon? {
  shades = Crayon.all.flat_map(crayon => {
    List.filled_by(
      10,
      i => (distance_from(pixel, crayon.at_night, crayon.color, 0.05 * F64(i)), crayon),
    )
  })

  (distance, crayon) = try shades.min_by(it => it.0)
  if distance < 20.0 { crayon } else { none }
}

fn crayons_at(tab: BrowserTab, points: [Point]) -> List<Crayon> {
  colors_at(tab, ".picture canvas", points).filter_map(crayon_of)
}

// A part that tells a sight from the others, when it's on the right and level with the car. One
// that's thin or that moves is somewhere on the line that goes `reach` each way from the spot.
data Tell { crayon: Crayon, at: Spot, reach: Spot? = none }

const wire = Tell { crayon: :black, at: Spot(4.35, 0, 9), reach: Spot(0.06, 0, 0) }

table tell_of(sight: Sight) -> Tell? {
  :sky         => none
  :oaks        => Tell { crayon: :green, at: Spot(11, 0, 8) }
  :pines       => Tell { crayon: :pine, at: Spot(11, 0, 8) }
  :poplars     => Tell { crayon: :lime, at: Spot(11, 0, 8) }
  :wires       => wire
  :steeple     => Tell { crayon: :purple, at: Spot(24, 0, 21) }
  :water_tower => Tell { crayon: :teal, at: Spot(24, 0, 21) }
  :clock_tower => Tell { crayon: :red, at: Spot(24, 0, 11) }
  :windmill    => Tell { crayon: :pink, at: Spot(24, 0, 24), reach: Spot(0, 8, 0) }
  :mast        => Tell { crayon: :black, at: Spot(24, 1.62, 18.9) }
  :home        => Tell { crayon: :yellow, at: Spot(13, 3, 6) }
}

// `side` is -1 for the left and 1 for the right, and `ahead` is how far off it still is.
fn shows(tab: BrowserTab, tell: Tell, side: F64, ahead: F64) -> Bool {
  spots: List<Spot> = match tell.reach {
    some(reach) => List.filled_by(9, i => tell.at + reach * (F64(i - 4) / 4.0))
    none => [tell.at]
  }

  points = spots.map(spot => project(Spot(side * spot.right, spot.ahead + ahead, spot.up)))
  crayons_at(tab, points).has(tell.crayon)
}

// What can be made out on one side.
fn sights_on(tab: BrowserTab, side: F64, ahead: F64) -> List<Sight> {
  seen = Sight.all.filter(sight => tell_of(sight) is some(tell) and shows(tab, tell, side, ahead))
  if seen.is_empty() { [:sky] } else { seen }
}

// A bulb is white in the middle, and has its color round the edge.
fn lamp_at(tab: BrowserTab, bulb: Spot) -> Lamps? {
  edge = project(bulb) + Point(0, -0.33 * scale_at(bulb))
  Lamps.from_name((try crayons_at(tab, [edge]).first()).name)
}

table moon_spot(bearing: Bearing) -> Spot {
  :ahead  => Spot(0, 0.4, 1)
  :right  => Spot(0.4, 0, 1)
  :behind => Spot(0, -0.4, 1)
  :left   => Spot(-0.4, 0, 1)
}

fn moons_in(tab: BrowserTab) -> List<Bearing> {
  Bearing.all.filter(bearing => {
    crescent = project(moon_spot(bearing)) + Point(13, 0)
    distance_from(colors_at(tab, ".picture canvas", [crescent])[0], "#fffbe6") < 60.0
  })
}

// When the car is halfway along a street, or as near as the slider gets, and the meters still to
// go.
fn halfway(ride: Ride, leg: Int) -> (Int, F64) {
  if leg == 0 { return (4000, 0.71) }
  (7000 * leg + if leg == ride.route.size - 1 { 7000 } else { 4500 }, 0.0)
}

test "on every street, the windows show the town's sights, lamps and moon" with test_tabs {
  set_time_limit(120s)
  (level, seed) = each(tours)
  ride = plan_ride(level, seed)
  tab = open_replay_of(level, seed)
  for leg, glimpse in glimpses_of(ride) {
    (time, ahead) = halfway(ride, leg)
    seek(tab, time)
    street = glimpse.street
    expect sights_on(tab, -1, ahead) == [street.left]
    expect sights_on(tab, 1, ahead) == [street.right]
    expect lamp_at(tab, Spot(-3, ahead + 19.0, 7.5)) == street.lamps
    expect lamp_at(tab, Spot(3, ahead + 6.0, 7.5)) == street.lamps
    expect moons_in(tab) == Bearing.all.filter(it => it == glimpse.moon)
  }
}

test "wires run from pole to pole, all the way along both sides" with test_tabs {
  set_time_limit(120s)
  street = glimpses_of(plan_ride(:grandma, 36))[4].street
  expect street.left == :wires and street.right == :wires

  // The car is under the middle of each span.
  tab = open_replay_of(:grandma, 36)
  for time in [2500, 4500, 6500] {
    seek(tab, 4 * 7000 + time)
    expect shows(tab, wire, -1, 0) and shows(tab, wire, 1, 0)
  }

  // It's just short of each of the two poles between them.
  pole = Tell { crayon: :brown, at: Spot(6, 0, 4) }
  for time in [3250, 5250] {
    seek(tab, 4 * 7000 + time)
    expect shows(tab, pole, -1, 2.5) and shows(tab, pole, 1, 2.5)
  }
}

test "the cabin hides everything that's level with her eyes, so she can't see the road"
    with test_tabs {
  tab = open_replay_of(:seaside, 5188)
  seek(tab, 4000)
  horizon = List.filled_by(13, i => Point.at_angle(pi * (0.2 + 0.05 * F64(i))))
  points = horizon.map(it => project(Spot(it.x, it.y, 0)))
  expect points.all(point => 0.0 < point.x < 800.0 and point.y < 600.0)

  // The sky is much brighter than this, most of all near the horizon.
  expect colors_at(tab, ".picture canvas", points).all(pixel => pixel.r < 90 and pixel.b < 100)
}

test "the practice drive is through the town that was just dealt, and isn't the real ride"
    with test_tabs {
  tab = open_ride(:grandma, 2)

  // This holds the drive still, four seconds in. A test is dealt the same town on every run.
  tab.set_reduced_motion(true)
  tab.click("Night 3, 0 stars")
  seed = seed_of(tab)
  ride = plan_ride(:film, seed)
  drive = plan_practice(ride.town, seed) else panic("there's a practice drive for every town")
  glimpse = glimpses_of(drive)[0]
  expect glimpse.street != glimpses_of(ride)[0].street
  expect sights_on(tab, -1, 0.71) == [glimpse.street.left]
  expect sights_on(tab, 1, 0.71) == [glimpse.street.right]

  starts = [drive.route[0], ride.route[0]].map(lane => Sheet(ride.town).along(lane, 0.49))
  expect colors_at(tab, ".marks", starts).map(pixel => pixel.a > 0) == [true, false]
}
