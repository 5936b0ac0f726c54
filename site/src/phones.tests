// On a phone, a ride has to be played without scrolling.
import test_tabs { BrowserTab, css, open_blank_tab, wait }

with test_tabs

data Phone { tab: BrowserTab, width: F64, height: F64 }

fn open_phone(width: Int, height: Int) -> Phone {
  tab = open_blank_tab()
  tab.resize(width, height)
  tab.visit("/?night=5&town=5188")
  tab.set_frame_rate(2)
  Phone { tab, width: F64(width), height: F64(height) }
}

fn Phone.shows_all_of(self, target: Str) -> Bool {
  box = @tab.bounding_box(target)
  0.0 <= box.x and box.x + box.width <= @width and 0.0 <= box.y and box.y + box.height <= @height
}

test "on a phone that's held sideways, the ride begins with the whole map in view" {
  phone = open_phone(844, 390)
  phone.tab.press("enter")
  expect phone.tab.is_visible("Peek") and phone.shows_all_of(css(".paper"))
}

test "the buttons fit the narrowest phone" {
  phone = open_phone(320, 568)
  phone.tab.click("Shut your eyes")
  phone.tab.press("p")
  expect phone.shows_all_of("Drive on")
}
