import test_tabs { BrowserTab, css, open_tab, wait }
import ../playing { caption, open_ride, seed_of, start_ride }

with test_tabs

fn first_glimpse(tab: BrowserTab) -> Text {
  tab.set_frame_rate(2)
  tab.click("Shut your eyes")
  tab.press("space")
  caption(tab)
}

test "a copied link gives a friend the same ride" {
  tab = open_ride(:grandma, 2)
  tab.click("Night 3, 0 stars")
  tab.click("Copy a link to this ride")
  wait(1s)
  expect tab.has_text(css(".toast"), "Copied.")
  query = (tab.copied() else "").cut('?').1 else panic("the link has no query")
  expect query.starts_with("night=3&town=")
  expect first_glimpse(tab) == first_glimpse(open_tab("/?{query}", browser: "friend"))
}

test "a link gives its ride after a reload, until she chooses another" {
  tab = open_ride(:film, 77)
  tab.reload()
  expect seed_of(tab) == 77 and tab.attribute("Night 3, 0 stars", "aria-pressed") == "true"
  tab.click("Night 2, 0 stars")
  tab.reload()
  expect tab.address() == "/" and tab.attribute("Night 1, 0 stars", "aria-pressed") == "true"
}

test "the address keeps a link through its ride and replay, and every way onward drops it" {
  set_time_limit(120s)
  (settle_at, way) = each((1s, "Another ride"), (1s, "Night 1, 0 stars"), (28s, "Next night"))
  tab = start_ride(:grandma, 2)
  wait(settle_at)
  tab.press("s")
  wait(10s)
  tab.click("Watch the replay")
  wait(1s)
  expect tab.address() == "/?night=1&town=2"
  tab.click(way)
  expect tab.address() == "/" and tab.is_visible("Shut your eyes")
}

test "muting lasts past a reload" {
  tab = open_ride(:grandma, 2)
  expect tab.attribute("Mute", "aria-pressed") == "false"
  tab.click("Mute")
  tab.reload()
  expect tab.attribute("Mute", "aria-pressed") == "true"
}
