// Two rides that seem the same to her, and so have to look the same. The proofs of that stop at the
// views, and this reads the page itself.
import test_tabs { BrowserTab, TestColor, css, wait }
import ./art/back_seat { feeling_of }
import ./art/eyelids { are_eyes_open }
import ./art/known_marks { ride_marks }
import ./art/point { Point }
import ./art/sheet { Sheet }
import ./playing { colors_at, sleepy_twin_seeds, start_ride, tap_street, twin_seeds }
import ./rules/grid { Lane }
import ./rules/guess { Guess }
import ./rules/night { Night }
import ./rules/planner { plan_ride }
import ./rules/route { turn_into }
import ./rules/sample { parting_rides }
import ./words { crayon_note, narration }

// The twins are towns of the fourth night, which is cloudy. The first test says what they share.
const short_seed = twin_seeds[0]
const long_seed = twin_seeds[1]
const peeked = [false, false, false, false, true, false]
const wrong_guess = Guess { leg: 4, lane: Lane(1, 3, :north) }

test "the twins give the same clues, though they go different ways and only one is nearly home" {
  (short, long) = (plan_ride(:wedding, short_seed), plan_ride(:wedding, long_seed))
  expect short.route.size == 6 and long.route.size == 8
  expect short.clues(peeked) == long.clues(peeked)
  expect short.route[4].heading != long.route[4].heading

  // Her guess is wrong in both towns, but keeps to the streets of both, and looks alike in them.
  expect short.town.glimpse(wrong_guess.lane) == long.town.glimpse(wrong_guess.lane)
  for ride in [short, long] {
    expect ride.route[4] != wrong_guess.lane
    expect wrong_guess.line(ride.clues(peeked)).lanes.all(lane => ride.town.has(lane))
  }
}

// All that shows but the map, which differs since each link has its own town.
data Look { words: List<Text>, stillness: Text?, picture: List<TestColor>, marks: List<TestColor> }

fn look_at(tab: BrowserTab, places: [Point]) -> Look {
  grid = List.filled_by(48, i => Point(50.0 + 100.0 * F64(i % 8), 50.0 + 100.0 * F64(i / 8)))
  Look {
    words: tab.screen().lines()[1..].map(line => "{line}"),
    stillness: if tab.count(css("progress")) > 0 {
      tab.attribute(css("progress"), "value")
    } else {
      none
    },
    picture: colors_at(tab, ".picture canvas", grid),
    marks: colors_at(tab, ".marks", places),
  }
}

// Her eyes are open at 29 seconds, with the street before still in sight, and at 35.5, with the
// next one coming up. At 40, the short ride is about to reach the driveway.
const moments = [3000, 16_000, 29_000, 33_000, 35_500, 37_500, 39_000, 40_000]

// She peeks on the fifth street, draws her line, settles on the sixth, and pauses.
fn watch(seed: Int) -> List<Look> {
  town = plan_ride(:wedding, seed).town
  sheet = Sheet(town)

  // A look takes in both real routes, and the whole of the street that her crayon car ends on.
  routes = plan_ride(:wedding, short_seed).route + plan_ride(:wedding, long_seed).route
  places = routes.map(lane => sheet.along(lane, 0.5))
    + List.filled_by(25, i => sheet.along(wrong_guess.lane.after(:straight), F64(i) / 25.0))

  tab = start_ride(:wedding, seed)
  var looks = List<Look>()
  for now in 500..=40_000 by 500 {
    wait(500ms)
    if now == 28_500 { tab.press("space") }
    if now == 31_000 { tap_street(tab, wrong_guess.lane) }
    if now == 38_000 { tab.press("s") }
    if moments.has(now) { looks.push(look_at(tab, places)) }
  }

  tab.press("p")
  wait(1s)
  looks.push(look_at(tab, places))
  tab.close()
  looks
}

test "until the driveway, nothing on the page tells the twins apart" with test_tabs {
  set_time_limit(5m)
  (short, long) = (watch(short_seed), watch(long_seed))
  for i, look in short {
    expect look.words == long[i].words and look.stillness == long[i].stillness
    expect look.marks == long[i].marks
    expect look.picture == long[i].picture
  }

  // There was something to compare: a glimpse, a crayon car on the move, keeping still and a pause.
  expect short[3].words.any(line => line.contains("You see pines on the left"))
  expect short[6].marks != short[7].marks and short[6].stillness != short[7].stillness
  expect short[8].words.any(line => line.contains("Paused"))
}

fn play_on(edit night: Night) {
  night.advance(250)
  if night.now is 250 | 12_500 { night.peek() }
  if night.now == 15_000 { night.draw(0, Lane(2, 1, :south)) }
  if night.now == 25_000 { night.draw(3, Lane(4, 2, :north)) }
  if night.now == 43_000 { night.settle() }
}

test "two cars that part only while she sleeps give the page the same things to show" {
  rides = parting_rides()
  var one = Night(rides.0), other = Night(rides.1)
  while one.now <= 47_000 {
    expect one.clues() == other.clues() and narration(one) == narration(other)
    expect feeling_of(one) == feeling_of(other) and are_eyes_open(one) == are_eyes_open(other)
    expect ride_marks(one, true) == ride_marks(other, true)
    leg = one.last_leg_awake()
    expect crayon_note(one, leg) == crayon_note(other, leg)
    play_on(edit one)
    play_on(edit other)
  }
}

// The sleepy twins are towns of the last night, which is cloudy. She nods off at 13 seconds, and
// wakes at 23. The turns that she feels are the same until 35.
test "the sleepy twins give the same clues, though both of the turns that she misses differ" {
  [short, long] =
    sleepy_twin_seeds.map(seed => plan_ride(:ferry, seed))[..] else panic("there are two")
  expect (short.nap, long.nap) == (2, 2) and (short.route.size, long.route.size) == (6, 8)
  peeks = [false, false, false, true, false]
  expect short.clues(peeks) == long.clues(peeks)
  for leg in [2, 3] {
    expect turn_into(short.route, leg) != turn_into(long.route, leg)
  }

  // Clouds that had wheeled round during the nap would tell them apart.
  expect short.route[0].heading == long.route[0].heading
  expect short.route[3].heading != long.route[3].heading
}

// She peeks as soon as she wakes. The looks are in both missed corners, and then through that peek.
fn watch_nap(seed: Int) -> List<Look> {
  sheet = Sheet(plan_ride(:ferry, seed).town)
  places = sleepy_twin_seeds
    .flat_map(it => plan_ride(:ferry, it).route)
    .map(lane => sheet.along(lane, 0.5))
  tab = start_ride(:ferry, seed)
  var looks = List<Look>()
  for now in 500..=34_500 by 500 {
    wait(500ms)
    if now == 23_000 { tab.press("space") }
    if now is 15_000 | 22_000 | 23_500 | 26_000 | 28_500 | 34_500 {
      looks.push(look_at(tab, places))
    }
  }

  tab.close()
  looks
}

test "until a felt turn differs, nothing on the page tells the sleepy twins apart" with test_tabs {
  set_time_limit(5m)
  (short, long) = (watch_nap(sleepy_twin_seeds[0]), watch_nap(sleepy_twin_seeds[1]))
  for i, look in short { expect look == long[i] }

  // There was something to compare: a dream and a glimpse.
  expect short[1].words.any(line => line.contains("dreaming"))
  expect short[3].words.any(line => line.contains("You see open sky on the left, pines"))
}
