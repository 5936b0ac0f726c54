import test_tabs { BrowserTab, open_tab, wait }
import ../playing { caption, open_known_ride }

with test_tabs

fn first_glimpse(tab: BrowserTab) -> Text {
  tab.set_frame_rate(2)
  tab.click("Shut your eyes")
  tab.press("space")
  caption(tab)
}

test "a copied link gives a friend the same ride" {
  tab = open_known_ride()
  tab.click("Night 3, 0 stars")
  tab.click("Copy a link to this ride")
  wait(1s)
  query = (tab.copied() else "").cut('?').1 else panic("the link has no query")
  expect query.starts_with("night=3&town=")
  expect first_glimpse(tab) == first_glimpse(open_tab("/?{query}", browser: "friend"))
}

test "muting lasts past a reload" {
  tab = open_known_ride()
  expect tab.attribute("Mute", "aria-pressed") == "false"
  tab.click("Mute")
  tab.reload()
  expect tab.attribute("Mute", "aria-pressed") == "true"
}
