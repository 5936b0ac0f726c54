import test_tabs { css, wait }
import ./playing { arrows_of, caption, map_note, open_ride, stars_of, start_ride, tap_street }
import ./rules/grid { Lane }

with test_tabs

test "the first ride in README.md goes as it says, and earns three stars" {
  set_time_limit(120s)
  tab = start_ride(:grandma, 2)
  tab.press("space")
  expect caption(tab) == "You see open sky on the left, pines on the right, blue lamps, moon ahead."

  // The first street has no corner, so the arrows get to where `arrows_of` looks a little sooner.
  wait(2500ms)
  expect arrows_of(tab) == Set.of([Lane(0, 1, :east), Lane(2, 2, :east)])

  tab.press("n")
  expect caption(tab) == "Street 2. The car turns left."
  tab.press("space")
  wait(3s)
  expect caption(tab).starts_with("You see poplars on both sides")
  expect arrows_of(tab) == Set.of([Lane(1, 1, :north)])
  tap_street(tab, Lane(1, 1, :north))
  expect map_note(tab).starts_with("Number 2, going north")

  for _ in 0..3 { tab.press("n") }
  expect caption(tab).starts_with("Street 5.")
  tab.press("s")
  wait(7s)
  expect caption(tab).starts_with("Carried all the way to bed") and stars_of(tab).size == 3
}

test "the car waits until she shuts her eyes" {
  tab = open_ride(:grandma, 2)
  wait(8s)
  tab.click("Shut your eyes")
  expect caption(tab) == "You wake up somewhere in town, and keep your eyes shut."
}

test "she feels each turn, and is carried in if she settles on our street" {
  set_time_limit(120s)
  tab = start_ride(:grandma, 2)
  wait(8s)
  expect caption(tab) == "Street 2. The car turns left."
  wait(21s)
  expect caption(tab) == "Street 5. The car goes straight on."
  tab.click("Settle down")
  expect not tab.is_visible("Peek") and tab.is_visible("Keeping still")
  wait(7s)
  expect caption(tab)
    == "Carried all the way to bed | You settled down 6.0 seconds before the car stopped."
}

test "settling too soon ends in giggles, eight seconds later" {
  tab = start_ride(:grandma, 2)
  wait(8s)
  tab.press("s")
  wait(7s)
  expect caption(tab) == "Slow breaths. Floppy arms. Don’t smile."
  wait(2s)
  expect caption(tab)
    == "You got the giggles | You settled down 3 streets before ours, and couldn’t keep it up."
}

test "the gravel is too late a warning, and a late click doesn't skip the ending" {
  set_time_limit(120s)
  tab = start_ride(:grandma, 2)
  wait(34s)
  expect caption(tab) == "Gravel under the wheels. This is the driveway!"
  tab.click("Settle down")
  wait(1500ms)
  expect tab.texts(css("figcaption h2")) == ["“I saw those eyes move”"]
  expect tab.is_disabled("Another ride")
  wait(1s)
  tab.click("Another ride")
  expect tab.is_visible("Shut your eyes")
}

test "each street takes one peek, however often she asks, until there are none" {
  tab = start_ride(:grandma, 2)
  tab.click("Peek")
  tab.press("space")
  expect caption(tab) == "You see open sky on the left, pines on the right, blue lamps, moon ahead."
  expect tab.is_visible("2 left")
  for _ in 0..3 {
    wait(7500ms)
    tab.press("space")
  }

  expect tab.is_visible("0 left") and tab.is_disabled("Peek")
  expect caption(tab) == "Street 4. The car turns left."
}

test "holding Space, or double-clicking to start, spends no extra peeks" {
  tab = open_ride(:grandma, 2)
  tab.double_click("Shut your eyes")
  expect tab.is_visible("3 left") and tab.is_visible("Settle down")
  tab.key_down("space")
  wait(8s)
  tab.key_repeat("space")
  tab.key_up("space")
  expect tab.is_visible("2 left")
}

test "the car stops while the game is paused or hidden" {
  tab = start_ride(:grandma, 2)
  tab.press("p")
  wait(8s)
  tab.click("Drive on")
  wait(1s)
  tab.hide()
  wait(20s)
  tab.show()
  expect caption(tab) == "You wake up somewhere in town, and keep your eyes shut."
  tab.click("Drive on")
  wait(7s)
  expect caption(tab) == "Street 2. The car turns left."
}

test "settling down ends a pause, and her eight seconds of keeping still begin then" {
  set_time_limit(120s)
  tab = start_ride(:grandma, 2)
  wait(22s)
  tab.press("p")
  wait(5s)
  expect tab.is_visible("Paused")
  tab.press("s")
  expect not tab.is_visible("Paused")
  wait(7500ms)
  expect tab.is_visible("Keeping still")
  wait(500ms)
  expect caption(tab)
    == "You got the giggles | You settled down 1 street before ours, and couldn’t keep it up."
}

test "Space peeks, and doesn't also press the button that was last clicked" {
  tab = start_ride(:grandma, 2)
  tab.click("Pause")
  expect tab.is_visible("Paused")
  tab.press("space")
  expect tab.is_visible("2 left") and not tab.is_visible("Paused")
}

test "a ride that she never settles in ends with her awake" {
  set_time_limit(120s)
  tab = start_ride(:grandma, 2)
  wait(36s)
  expect caption(tab) == "“We’re home. Shoes on!” | The car stopped before you had settled down."
}

test "pressing things at random breaks nothing" {
  set_time_limit(120s)
  start_ride(:grandma, 2).run_random_steps(60)
}
