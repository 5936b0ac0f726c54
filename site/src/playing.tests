// The page tests play this ride, which was read off its map by hand. It takes 35 seconds.
//
//   1. East from (0,1), with pines on the right. So has the street that goes east from (2,2).
//   2. Left, and north between poplars.
//   3. Left, and west past a clock tower on the left, under orange lamps.
//   4. Left, and south between another clock tower and some oaks.
//   5. Straight on, to our house on the right.
import test_tabs { BrowserTab, css, open_tab }

pub fn open_known_ride() -> BrowserTab {
  tab = open_tab("/?night=1&town=2")
  tab.set_frame_rate(2)
  tab
}

pub fn start_known_ride() -> BrowserTab {
  tab = open_known_ride()
  tab.click("Shut your eyes")
  tab
}

pub fn caption(tab: BrowserTab) -> Text { tab.texts(css("figcaption > *")).join(" | ") }
