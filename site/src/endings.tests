// Plays whole rides, to see what each way of playing earns. On night 1, town 2, our street begins
// at 28 seconds, the gravel comes after 33, and the car stops at 35.
import test_tabs { BrowserTab, css, wait }
import ./playing { caption, map_note, mark_at, stars_of, start_ride, tap_street }
import ./rules/grid { Lane }

with test_tabs

const caught =
  "Caught by the porch light | You peeked on our own street, and Dad saw your eyes shine."

test "a peek on our street gives her away, though a line that she drew earlier keeps its star" {
  set_time_limit(120s)
  tab = start_ride(:grandma, 2)
  wait(3s)
  tap_street(tab, Lane(0, 1, :east))
  wait(26s)
  tab.press("space")
  wait(1s)
  if each(true, false) { tab.press("s") }
  wait(4500ms)
  expect caption(tab) == "Gravel under the wheels. This is the driveway!"
  wait(500ms)
  expect caption(tab) == caught and stars_of(tab) == ["Your crayon line was right"]
}

test "a peek on the street before ours is safe, though her eyes are still closing at the corner" {
  set_time_limit(120s)
  tab = start_ride(:grandma, 2)
  wait(27_500ms)
  tab.press("space")
  expect tab.is_visible("2 left")
  wait(1500ms)
  tab.press("s")
  wait(6s)
  expect stars_of(tab) == ["Carried inside", "Carried, with a peek to spare"]
}

test "settling at 32.5 seconds wins a ride of five streets, and not one of six" {
  set_time_limit(120s)
  (seed, time_left, ending) =
    each((2, 2500ms, "Carried all the way to bed"), (0, 8s, "You got the giggles"))
  tab = start_ride(:grandma, seed)
  wait(32_500ms)
  tab.press("s")
  wait(time_left - 500ms)
  expect tab.is_visible("Keeping still")
  wait(500ms)
  expect tab.texts(css("figcaption h2")) == [ending]
}

const put_away = "Your crayon is put away."

test "once she has seen our house, a tap on our street draws nothing" {
  set_time_limit(120s)
  tab = start_ride(:grandma, 2)
  wait(29s)
  tab.press("space")
  wait(500ms)
  tap_street(tab, Lane(0, 1, :south))
  wait(500ms)
  expect map_note(tab) == put_away and mark_at(tab, 0.6, 1) == "nothing"
  if each(true, false) { tab.press("s") }
  wait(5s)
  expect caption(tab) == caught and stars_of(tab).is_empty()
}

test "on the gravel, a tap on our street draws nothing" {
  set_time_limit(120s)
  tab = start_ride(:grandma, 2)
  wait(33s)
  expect map_note(tab).starts_with("Tap the street") and tab.count(css(".drawable")) == 1
  wait(1s)
  tab.press("p")
  tap_street(tab, Lane(0, 1, :south))
  wait(500ms)
  expect mark_at(tab, 0.6, 1) == "nothing"
  expect map_note(tab) == put_away and tab.count(css(".drawable")) == 0
  tab.press("p")
  wait(1s)
  expect stars_of(tab).is_empty()
}

test "once she has settled, a tap, an arrow key and Rub out leave her line as it is" {
  set_time_limit(120s)
  tab = start_ride(:grandma, 2)
  tab.press("space")
  wait(3s)
  tap_street(tab, Lane(0, 1, :east))
  wait(26s)
  note = map_note(tab)
  tab.press("s")
  wait(2s)
  tap_street(tab, Lane(1, 0, :east))
  tab.press("up")
  expect map_note(tab) == "{put_away} {note}" and tab.is_disabled("Rub out")
  wait(4500ms)
  expect stars_of(tab).size == 3

  // Both cars are at our house, and nothing is at the next corner.
  expect mark_at(tab, 0, 1.86) == "nothing"
  expect mark_at(tab, 0, 1.48) == "red" and mark_at(tab, 0.12, 1.48) == "purple"
}
