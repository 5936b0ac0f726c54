// The messages about copying a link keep out of her way.
import test_tabs { BrowserTab, css, wait }
import ./copier { Copier }
import ./playing { open_ride, start_ride }
import ./screens { common_phones, open_on, resized, wide_screens }

type FakeCopier {}

FakeCopier is Copier {
  fn put(self, _text: Str) -> Copier.put { :copied }
}

with test_tabs, Copier = FakeCopier {}

fn copy_link(tab: BrowserTab, does_work: Bool) {
  if not does_work { Copier.put.answer_next(:refused) }
  tab.press_in("Copy a link to this ride", "enter")
  wait(500ms)
  expect tab.has_text(css(".toast"), if does_work { "Copied." } else { "?night=1&town=2" })
}

// She copies the link again on each screen, and scrolls to each end of the page.
fn expect_buttons_clear(tab: BrowserTab, does_work: Bool) {
  for size in common_phones + wide_screens {
    screen = resized(tab, size)
    copy_link(tab, does_work)
    for distance in [2000.0, -2000.0] {
      tab.scroll_by(css(".toasts"), 0, distance)
      screen.expect_in_view([css(".toasts")])
      expect not tab.bounding_box(css(".toasts")).overlaps(tab.bounding_box(css(".controls")))
      expect not tab.overflows_horizontally(css(".toast"))
    }
  }
}

test "on common phones and wide screens, a message is in view and clear of the buttons" {
  set_time_limit(120s)
  (does_work, phase) = (each(true, false), each("start", "ending", "replay"))
  tab = open_ride(:grandma, 2)
  if phase != "start" {
    for key in ["enter", "s"] { tab.press(key) }
    wait(10s)
  }

  if phase == "replay" {
    for label in ["Watch the replay", "Pause"] { tab.click(label) }
  }

  expect_buttons_clear(tab, does_work)
}

test "at 375x667 and 320x454, she can read “Copied” and tap to start at once, which clears it" {
  screen = open_on(each((375, 667), (320, 454)), :seaside, 5188)
  tab = screen.tab
  tab.click("Copy a link to this ride")
  wait(500ms)
  expect tab.has_text(css(".toast"), "Copied.")
  screen.expect_in_view([css(".toast"), css(".controls")])
  tab.tap("Shut your eyes")
  expect tab.is_visible("Peek") and tab.count(css(".toast")) == 0
}

test "every message goes when a ride starts, and doesn't come back" {
  tab = open_ride(:grandma, 2)
  for does_work in each([true, true], [false, false], [false, true]) { copy_link(tab, does_work) }
  tab.press_in("Shut your eyes", "enter")
  expect tab.is_visible("Peek") and tab.count(css(".toast")) == 0
  tab.click("Night 2, 0 stars")
  expect tab.count(css(".toast")) == 0
}

test "during a ride, “Copied” stays for five seconds, and a failure until it's closed" {
  does_work = each(true, false)
  tab = start_ride(:grandma, 2)
  copy_link(tab, does_work)
  wait(4s)
  expect tab.count(css(".toast")) == 1
  wait(if does_work { 1500ms } else { 12s })
  if not does_work { tab.click("Dismiss") }
  wait(500ms)
  expect tab.count(css(".toast")) == 0
}

test "OK closes the message, and doesn't start the ride" {
  tab = open_ride(:grandma, 2)
  copy_link(tab, true)
  tab.click("OK")
  wait(500ms)
  expect tab.count(css(".toast")) == 0 and tab.is_visible("Shut your eyes")
}
