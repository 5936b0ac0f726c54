// Two rides that seem the same to her, and so have to look the same. The proofs of that stop at the
// views, and this reads the page itself.
import test_tabs { BrowserTab, TestColor, css, wait }
import ./art/point { Point }
import ./art/sheet { Sheet }
import ./playing { colors_at, open_ride, tap_sheet }
import ./rules/grid { Lane }
import ./rules/guess { Guess }
import ./rules/planner { plan_ride }

// These are towns of the fourth night, which is cloudy. The first test says what they share.
const short_seed = 1176
const long_seed = 1987
const peeked = [false, false, false, false, true, false]
const wrong_guess = Guess { leg: 4, lane: Lane(1, 3, :north) }

test "the twins give the same clues, though they go different ways and only one is nearly home" {
  (short, long) = (plan_ride(:wedding, short_seed), plan_ride(:wedding, long_seed))
  expect short.route.size == 6 and long.route.size == 8
  expect short.clues(peeked) == long.clues(peeked)
  expect short.route[4].heading != long.route[4].heading

  // Her guess is wrong in both towns, but keeps to the streets of both, and looks alike in them.
  expect short.town.glimpse(wrong_guess.lane) == long.town.glimpse(wrong_guess.lane)
  for ride in [short, long] {
    expect ride.route[4] != wrong_guess.lane
    expect wrong_guess.line(ride.clues(peeked)).lanes.all(lane => ride.town.has(lane))
  }
}

// All that shows but the map, which differs since each link has its own town.
data Look { words: List<Text>, stillness: Text?, picture: List<TestColor>, marks: List<TestColor> }

fn look_at(tab: BrowserTab, places: [Point]) -> Look {
  grid = List.filled_by(48, i => Point(50.0 + 100.0 * F64(i % 8), 50.0 + 100.0 * F64(i / 8)))
  Look {
    words: tab.screen().lines()[1..].map(line => "{line}"),
    stillness: if tab.count(css("progress")) > 0 {
      tab.attribute(css("progress"), "value")
    } else {
      none
    },
    picture: colors_at(tab, ".picture canvas", grid),
    marks: colors_at(tab, ".marks", places),
  }
}

// Her eyes are open at 29 seconds, with the street before still in sight, and at 35.5, with the
// next one coming up. At 40, the short ride is about to reach the driveway.
const moments = [3000, 16_000, 29_000, 33_000, 35_500, 37_500, 39_000, 40_000]

// She peeks on the fifth street, draws her line, settles on the sixth, and pauses.
fn watch(seed: Int) -> List<Look> {
  town = plan_ride(:wedding, seed).town
  sheet = Sheet(town)

  // A look takes in both real routes, and the whole of the street that her crayon car ends on.
  routes = plan_ride(:wedding, short_seed).route + plan_ride(:wedding, long_seed).route
  places = routes.map(lane => sheet.along(lane, 0.5))
    + List.filled_by(25, i => sheet.along(wrong_guess.lane.after(:straight), F64(i) / 25.0))

  tab = open_ride(:wedding, seed)
  tab.click("Shut your eyes")
  var looks = List<Look>()
  for now in 500..=40_000 by 500 {
    wait(500ms)
    if now == 28_500 { tab.press("space") }
    if now == 31_000 { tap_sheet(tab, sheet.along(wrong_guess.lane, 0.8)) }
    if now == 38_000 { tab.press("s") }
    if moments.has(now) { looks.push(look_at(tab, places)) }
  }

  tab.press("p")
  wait(1s)
  looks.push(look_at(tab, places))
  tab.close()
  looks
}

test "until the driveway, nothing on the page tells the twins apart" with test_tabs {
  set_time_limit(5m)
  (short, long) = (watch(short_seed), watch(long_seed))
  for i, look in short {
    expect look.words == long[i].words and look.stillness == long[i].stillness
    expect look.marks == long[i].marks
    expect look.picture == long[i].picture
  }

  // There was something to compare: a glimpse, a crayon car on the move, keeping still and a pause.
  expect short[3].words.any(line => line.contains("You see pines on the left"))
  expect short[6].marks != short[7].marks and short[6].stillness != short[7].stillness
  expect short[8].words.any(line => line.contains("Paused"))
}
