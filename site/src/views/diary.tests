import test_tabs { css, role, wait }
import ../playing { start_ride }

test "the diary has every turn so far, and a sketch of each glimpse" with test_tabs {
  tab = start_ride(:grandma, 2)
  wait(17s)
  tab.press("space")
  wait(5s)
  expect tab.texts(css(".turn b")) == ["1", "2", "3", "4"]
  expect tab.texts(css(".turn span")) == ["woke", "left", "left", "left"]
  expect tab.count(css(".cards .sketch")) == 1
  expect tab.attribute(css("li:nth-child(3) .sketch"), "aria-label")
    == "a clock tower on the left, open sky on the right, orange lamps, moon behind"

  // The sketch is 140 pixels wide. It has the tower's red wall, an orange street and nothing else.
  (tower, street) =
    (tab.color_at(css(".cards .sketch"), 41, 58), tab.color_at(css(".cards .sketch"), 70, 50))
  expect tower.r > 180 and tower.g < 90 and street.r > 220 and 110 < street.g < 160
  expect tab.color_at(css(".cards .sketch"), 99, 58).a == 0
}
