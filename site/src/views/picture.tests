import test_tabs { BrowserTab, TestColor, css, wait }
import ../art/point { Point }
import ../art/sheet { Sheet }
import ../playing { colors_at, start_ride }
import ../rules/planner { plan_ride }

with test_tabs

// It's 800 units wide and 600 high.
const picture = ".picture canvas"

fn is_sky(color: TestColor) -> Bool { color.b > color.r + 30 and color.b > 100 }

fn is_brick(color: TestColor) -> Bool { color.r > color.b + 30 and color.r > color.g + 30 }

fn shows_her_face(tab: BrowserTab) -> Bool {
  cheek = colors_at(tab, picture, [Point(350, 350)])[0]
  cheek.r > cheek.g > cheek.b and cheek.r > 120
}

test "a peek on the third street shows the clock tower on the left, until the corner" {
  tab = start_ride(:grandma, 2)
  wait(17s)
  expect shows_her_face(tab)
  tab.press("space")
  wait(1s)
  expect not shows_her_face(tab)
  sides = colors_at(tab, picture, [Point(110, 300), Point(690, 300)])
  expect is_brick(sides[0]) and is_sky(sides[1])

  lamp = colors_at(tab, picture, [Point(298, 161)])[0]
  expect lamp.r > lamp.b + 100

  // The car is going west, so the moon is behind, at the top of the sunroof.
  expect colors_at(tab, picture, [Point(413, 76)])[0].r > 240
  wait(5s)
  expect shows_her_face(tab)
}

test "a peek just before a corner still opens her eyes" {
  tab = start_ride(:grandma, 2)
  wait(6500ms)
  tab.press("space")
  wait(1s)
  expect not shows_her_face(tab)
}

test "settling down shuts her eyes in the middle of a peek" {
  tab = start_ride(:grandma, 2)
  tab.press("space")
  wait(1s)
  expect not shows_her_face(tab)
  tab.press("s")
  wait(2s)
  expect shows_her_face(tab)
}

// When she's carried, her blanket comes to rest here, in front of the red wall of the house.
fn shows_her_carried(tab: BrowserTab) -> Bool {
  blanket = colors_at(tab, picture, [Point(527, 368)])[0]
  blanket.b > blanket.r + 50
}

test "she goes up the path in Dad's arms if she seemed asleep" {
  set_time_limit(120s)
  tab = start_ride(:grandma, 2)
  wait(29s)
  tab.press("s")
  wait(14s)
  expect shows_her_carried(tab)
}

test "after a giggle she isn't carried, and the replay shows the tower that she never reached" {
  tab = start_ride(:grandma, 2)
  tab.press("s")
  wait(18s)
  expect not shows_her_carried(tab)
  tab.click("Watch the replay")
  tab.type("Time in the replay", "18000")
  wait(1s)
  expect is_brick(colors_at(tab, picture, [Point(110, 300)])[0])
}

// The attic window is lit.
fn shows_our_house(tab: BrowserTab) -> Bool {
  colors_at(tab, picture, [Point(608, 165)])[0].g > 200
}

test "she gets the giggles in the back seat, while the car is far from home" {
  tab = start_ride(:film, 77)
  wait(3s)
  tab.press("s")
  wait(8s)
  expect tab.is_visible("You got the giggles")
  wait(500ms)
  expect not shows_our_house(tab) and shows_her_face(tab)

  // The real trail goes along the second street, and not the third.
  ride = plan_ride(:film, 77)
  places = ride.route[1..3].map(lane => Sheet(ride.town).along(lane, 0.4))
  expect colors_at(tab, ".marks", places).map(pixel => pixel.a > 0) == [true, false]
}

test "each ending shows our house just if the car has got there" {
  set_time_limit(120s)
  (time, key, has_arrived) = each(
    (26_500ms, "s", false),
    (27s, "s", true),
    (34s, "s", true),
    (29s, "space", true),
    (1s, "space", true),
  )
  tab = start_ride(:grandma, 2)
  wait(time)
  tab.press(key)
  wait(36s - time)
  expect tab.is_visible("Watch the replay") and shows_our_house(tab) == has_arrived
}

// The turn's arrow is on a cream disc, on the side that it points to. Its shaft starts at the
// bottom.
fn arrows_over_her(tab: BrowserTab) -> List<Text> {
  [("left", 110.0, 18.0), ("straight", 400.0, 0.0), ("right", 690.0, -18.0)]
    .filter(((_, x, shaft)) => {
      seen = colors_at(tab, picture, [Point(x, 132), Point(x + shaft, 104)])
      seen[0].g > 200 and seen[1].g < 120
    })
    .map(it => "{it.0}")
}

test "with her eyes shut, she pictures the turn that the car has just taken" {
  set_time_limit(120s)

  // On its map, this ride goes east, south, south, west and south.
  tab = start_ride(:film, 1564)
  wait(1500ms)
  expect arrows_over_her(tab).is_empty()
  for turn in ["right", "straight", "right", "left"] {
    wait(7s)
    expect arrows_over_her(tab) == [turn]
  }
}

test "after a skip, an open peek closes at the corner as usual" {
  tab = start_ride(:grandma, 2)
  tab.press("space")
  wait(1s)
  tab.press("n")
  wait(500ms)
  expect not shows_her_face(tab)
  wait(1s)
  expect shows_her_face(tab)
}

// Eyes that were still closing would see the moon, and so which way the car turned in her sleep.
test "two quick skips through the nap don't bring an open peek with them" {
  tab = start_ride(:fireworks, 11)
  for key in ["n", "n", "space"] { tab.press(key) }
  tab.set_frame_rate(10)
  wait(1s)
  expect not shows_her_face(tab)
  for key in ["n", "n"] { tab.press(key) }
  wait(100ms)
  expect tab.is_visible("Street 5. You wake up, and you’ve missed two turns.")
  expect shows_her_face(tab)
}
