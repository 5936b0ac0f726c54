import test_tabs { css, open_tab, wait }
import ../playing { caption, map_note, open_ride, stars_of, start_ride, tap_street }
import ../rules/grid { Lane }
import ../rules/planner { plan_ride }

with test_tabs

const chosen = ".nights [aria-pressed=true]"

test "a perfect night earns three stars, which are kept, and leads to the next" {
  set_time_limit(120s)
  tab = start_ride(:grandma, 2)
  tab.press("space")
  tap_street(tab, Lane(0, 1, :east))
  wait(29s)
  tab.press("s")
  wait(8s)
  expect stars_of(tab).size == 3
  tab.click("Next night")
  expect tab.name_of(css(chosen)) == "Night 2, 0 stars"

  tab.visit("/")
  expect tab.name_of(css(chosen)) == "Night 2, 0 stars" and tab.is_visible("Night 1, 3 stars")
}

test "a right line earns its star even if she giggles" {
  tab = start_ride(:grandma, 2)
  tap_street(tab, Lane(0, 1, :east))
  tab.press("s")
  wait(12s)
  expect stars_of(tab) == ["Your crayon line was right"]

  // The line can't be changed once the night is over.
  tap_street(tab, Lane(2, 0, :east))
  tab.press("up")
  expect stars_of(tab).size == 1 and tab.is_visible("Another ride")
}

test "choosing a night in the middle of a ride starts afresh" {
  tab = start_ride(:grandma, 2)
  wait(8s)
  tab.press("space")
  tap_street(tab, Lane(0, 1, :east))
  tab.click("Night 5, 0 stars")
  tab.click("Shut your eyes")
  expect tab.is_visible("2 left") and tab.texts(css(".turn b")) == ["1"]
  expect map_note(tab).starts_with("Tap the street that you think is number 1.")
}

test "someone with stars on the first five nights keeps them, and is offered the sixth" {
  tab = open_tab("/")
  tab.store(
    :local,
    "nearly-home-stars",
    `{"best":{"grandma":3,"swimming":1,"film":2,"wedding":1,"seaside":2}}`,
  )
  tab.reload()
  expect tab.name_of(css(chosen)) == "Night 6, 0 stars"
  expect tab.is_visible("Night 1, 3 stars") and tab.is_visible("Night 5, 2 stars")
}

test "a ride that earns no stars leaves the night's three, even after a reload" {
  tab = open_ride(:grandma, 2)
  tab.store(:local, "nearly-home-stars", `{"best":{"grandma":3}}`)
  tab.reload()
  tab.set_frame_rate(2)
  tab.click("Shut your eyes")
  tab.press("s")
  wait(9s)
  expect tab.is_visible("You got the giggles") and stars_of(tab).is_empty()
  tab.reload()
  expect tab.name_of(css(chosen)) == "Night 1, 3 stars"
}

test "a link that names no night gives its town on the first night that has no stars" {
  tab = open_ride(:grandma, 2)
  tab.store(:local, "nearly-home-stars", `{"best":{"grandma":1,"swimming":2}}`)
  tab.visit(each("/?town=77", "/?night=3&town=77"))
  expect tab.name_of(css(chosen)) == "Night 3, 0 stars"
  tab.click("Shut your eyes")
  tab.press("space")
  expect caption(tab) == "You see poplars on both sides, blue lamps, moon to the left."
}

test "being carried on the fifth night leads to the sixth, and on the last to another ride" {
  set_time_limit(120s)
  (level, way, next) = each(
    (Level.seaside, "Next night", "Night 6, 0 stars"),
    (Level.ferry, "Another ride", "Night 8, 2 stars"),
  )
  tab = start_ride(level, 413)
  wait(7s * plan_ride(level, 413).route.size - 5s)
  tab.press("s")
  wait(7s)
  tab.click(way)
  expect tab.name_of(css(chosen)) == next
}

test "an address that makes no sense gives the first night" {
  tab = open_tab(each("/?night=9&town=x", "/?night=&town=-9223372036854775808"))
  expect tab.name_of(css(chosen)) == "Night 1, 0 stars"
}
