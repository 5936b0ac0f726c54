// The crayon star on a sleepy night, when the clues don't tell where she was before the nap.
//
// These play night 6, town 25. She sleeps through number 3, ours is number 8, and the car stops at
// 56 seconds.
import test_tabs { BrowserTab, css, wait }
import ./art/sheet { Sheet }
import ./playing { colors_at, map_note, play_to_street, stars_of, start_ride }
import ./rules/grid { Lane }
import ./rules/planner { plan_ride }

with test_tabs

const true_first = (1, Lane(1, 1, :east))
const other_first = (1, Lane(0, 0, :east))
const true_fourth = (4, Lane(3, 0, :east))

const carried = "Carried inside"
const right = "Your crayon line was right"
const fitting = "Your crayon line fit every clue"
const thrifty = "Carried, with a peek to spare"

const no_crayon_star = css(".verdict li:nth-child(2)", text: "Not earned: {right}")

// She settles at 50 seconds, on our street.
fn settled(peeks: [Int], placings: [(Int, Lane)]) -> BrowserTab {
  tab = start_ride(:fireworks, 25)
  play_to_street(tab, 8, peeks, placings: placings)
  wait(1s)
  tab.press("s")
  tab
}

test "two lines that no clue tells apart both earn the crayon star, and it's kept" {
  set_time_limit(120s)
  (first, words) = each((other_first, fitting), (true_first, right))
  tab = settled([1, 4, 5], [first, true_fourth])
  wait(6s)
  expect stars_of(tab) == [carried, words]

  // The map shows her line beside the car's.
  paper = Sheet(plan_ride(:fireworks, 25).town)
  seen = colors_at(tab, ".marks", [other_first.1, true_first.1].map(it => paper.along(it, 0.6)))
  expect (seen[0].b > seen[0].g + 50) == (words == fitting) and seen[1].r > seen[1].g + 80

  tab.reload()
  expect tab.is_visible("Night 6, 2 stars")
}

test "a line with a windmill where she saw poplars earns nothing, though its parts meet" {
  set_time_limit(120s)
  tab = settled([1, 2, 4], [other_first, true_fourth])
  expect not map_note(tab).contains("don’t")
  wait(6s)
  expect stars_of(tab) == [carried] and tab.is_visible(no_crayon_star)
}

test "with no peek before the nap, a line that keeps to the streets and meets earns the star" {
  set_time_limit(120s)
  tab = settled([4, 5], [(1, Lane(3, 3, :north)), true_fourth])
  wait(6s)
  expect stars_of(tab) == [carried, fitting, thrifty]
}

test "a line earns no star if its parts don't meet, it begins off the streets, or it has no first part" {
  set_time_limit(120s)
  (placings, do_miss): (List<(Int, Lane)>, Bool) = each(
    ([(1, Lane(0, 3, :east)), true_fourth], true),
    ([(2, Lane(4, 1, :west)), true_fourth], false),
    ([true_fourth], false),
  )
  tab = settled([4, 5], placings)
  expect map_note(tab).contains("don’t meet") == do_miss
  wait(6s)
  expect stars_of(tab) == [carried, thrifty] and tab.is_visible(no_crayon_star)
}

test "a line earns no star unless its part after the nap is the real route" {
  set_time_limit(120s)
  tab = settled([1, 4, 5], [true_first, (4, Lane(1, 0, :east))])
  wait(6s)
  expect stars_of(tab) == [carried] and tab.is_visible(no_crayon_star)
}
