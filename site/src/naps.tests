// Plays night 6, town 57, which was read off its map by hand. She nods off at 20 seconds and wakes
// at 30, and the car stops at 49.
//
//   1. East from (1,2).
//   2. Left, and north from (2,2).
//   3. Right, and east from (2,1).
//   4. Left, and north from (3,1), which she sleeps through.
//   5. Right, and east from (3,0), with pines on the left and wires on the right.
//   6. Right, and south from (4,0).
//   7. Straight on, to our house.
import test_tabs { BrowserTab, css, wait }
import ./art/point { Point }
import ./art/sheet { Sheet }
import ./playing {
  arrows_of, caption, cards, chosen, colors_at, distance_from, map_note, open_ride, seek, stars_of,
  start_ride, tap_street,
}
import ./rules/grid { Lane }
import ./rules/planner { plan_ride }

with test_tabs

const paper = Sheet(plan_ride(:fireworks, 57).town)
const first_street = Lane(1, 2, :east)
const slept_street = Lane(3, 1, :north)
const fifth_street = Lane(3, 0, :east)

fn shows_dream(tab: BrowserTab) -> Bool {
  distance_from(colors_at(tab, ".picture canvas", [Point(460, 122)])[0], "#bfe3fa") < 10.0
}

// Whether her crayon is on each of five points along a lane, which are clear of Teddy's arrows at
// its ends.
fn crayon_along(tab: BrowserTab, lane: Lane) -> List<Bool> {
  wait(500ms)
  points = [0.28, 0.375, 0.5, 0.625, 0.72].map(share => paper.along(lane, share))
  colors_at(tab, ".marks", points).map(pixel => pixel.b > pixel.g + 50)
}

const dashed: List<Bool> = [false, true, false, true, false]

test "the instructions warn of the nap, on the sleepy nights alone" {
  tab = open_ride(:fireworks, 57)
  for words in ["sleep through one street", "every street from waking", "first two streets after"] {
    expect tab.has_text(css(".welcome"), words)
  }

  tab.click("Night 5, 0 stars")
  expect not tab.has_text(css(".welcome"), "sleep through")
}

test "from 20 seconds until 30 she dreams, and can pause but not peek or settle" {
  set_time_limit(120s)
  tab = start_ride(:fireworks, 57)
  wait(19_500ms)
  tab.press("space")
  expect caption(tab).starts_with("You see wires on the left")
  for _ in 0..20 {
    wait(500ms)
    for key in ["space", "s"] { tab.press(key) }
    expect caption(tab) == "You’ve really nodded off, and you’re dreaming."
    expect tab.is_visible("2 left") and tab.is_disabled("Peek") and tab.is_disabled("Settle down")
    expect chosen(tab) == ["3"]
  }

  expect shows_dream(tab) and cards(tab) == ["woke", "left", "right", "asleep"]
  wait(500ms)
  expect chosen(tab) == ["5"] and tab.is_disabled(css("li:nth-child(4) .street-card"))
  tab.press("space")
  expect caption(tab).starts_with("You see pines on the left, wires on the right")
  wait(6s)
  expect cards(tab) == ["woke", "left", "right", "asleep", "woke", "right"]
}

test "Pause and the crayon work in her sleep, on the street where she nodded off" {
  set_time_limit(120s)
  tab = start_ride(:fireworks, 57)
  wait(29s)
  tab.click("Pause")
  wait(3s)
  for key in ["space", "s"] { tab.press(key) }
  expect tab.is_visible("Paused") and shows_dream(tab) and chosen(tab) == ["3"]
  tap_street(tab, Lane(2, 1, :east))
  expect map_note(tab).starts_with("Number 3, going east")
  tab.click("Drive on")
  wait(2s)
  expect not shows_dream(tab)
  expect map_note(tab).starts_with("Tap the street that you think is number 5.")
}

test "if she settles at 15 seconds she giggles at 23, and the first part earns its star" {
  set_time_limit(120s)
  tab = start_ride(:fireworks, 57)
  tap_street(tab, first_street)
  wait(15s)
  tab.press("s")
  wait(3500ms)
  expect tab.is_visible("Keeping still") and not shows_dream(tab)
  wait(4s)
  expect tab.is_visible("Keeping still") and shows_dream(tab)
  wait(500ms)
  expect tab.is_visible("You got the giggles") and stars_of(tab) == ["Your crayon line was right"]
}

test "both parts earn three stars, with the slept street dashed, and the second alone earns two" {
  set_time_limit(120s)
  has_first_part = each(true, false)
  tab = start_ride(:fireworks, 57)
  tab.press("space")
  if has_first_part { tap_street(tab, first_street) }
  wait(30s)
  tab.press("space")
  tap_street(tab, fifth_street)
  expect crayon_along(tab, slept_street) == dashed.map(it => it and has_first_part)
  wait(12_500ms)
  tab.press("s")
  wait(7s)
  expect stars_of(tab).size == if has_first_part { 3 } else { 2 }
  expect stars_of(tab).has("Your crayon line was right") == has_first_part
}

test "a tap, an arrow key and Rub out act only on the chosen card's part" {
  set_time_limit(120s)
  tab = start_ride(:fireworks, 57)
  tap_street(tab, first_street)
  wait(30s)
  tab.press("p")
  expect not tab.is_visible("Rub out")
  tap_street(tab, Lane(3, 2, :east))
  expect crayon_along(tab, Lane(3, 1, :south)) == dashed and not map_note(tab).contains("meet")

  // The arrow takes it too far away, and the tap would need a U-turn.
  tab.press("up")
  expect map_note(tab).starts_with("Number 5, going north")
    and map_note(tab).ends_with("don’t meet.")
  tap_street(tab, Lane(3, 0, :south))
  expect map_note(tab).ends_with("The parts don’t meet.")
  expect not crayon_along(tab, Lane(3, 1, :south)).has(true)

  tab.click("Rub out")
  expect map_note(tab).starts_with("Tap the street that you think is number 5.")
  expect not crayon_along(tab, first_street).has(false)

  tap_street(tab, fifth_street)
  tab.click(css("li:nth-child(2) .street-card"))
  tab.click("Rub out")
  expect not crayon_along(tab, first_street).has(true)
  tab.click(css("li:nth-child(5) .street-card"))
  expect map_note(tab).starts_with("Number 5, going east")
}

fn pause_and_see_arrows(tab: BrowserTab) -> Set<Lane> {
  tab.press("p")
  wait(500ms)
  found = arrows_of(tab)
  tab.press("p")
  found
}

test "with no peek left for afterward, Teddy spreads out, and the replay says to keep one" {
  set_time_limit(120s)
  tab = start_ride(:fireworks, 57)
  for _ in 0..3 {
    tab.press("space")
    wait(7s)
  }

  // There's no street straight on from (3,1).
  wait(3s)
  expect pause_and_see_arrows(tab) == Set.of([slept_street, Lane(3, 1, :south)])
  wait(7s)
  expect pause_and_see_arrows(tab) == Set.of([
    fifth_street,
    Lane(3, 0, :west),
    Lane(3, 2, :east),
    Lane(3, 2, :south),
    Lane(3, 2, :west),
  ])

  wait(20s)
  tab.click("Watch the replay")
  expect cards(tab) == ["woke", "left", "right", "left", "right", "right", "straight"]
  expect tab.texts(css(".lesson:has(.missed) b")) == ["4", "5"]
  seek(tab, 24_500)
  expect not tab.has_text(css(".moral"), "peek") and caption(tab).starts_with("You slept past")
  seek(tab, 31_500)
  expect map_note(tab)
    .starts_with("The nap left 5 places. You woke with no peek left, and should have kept one.")
}
