import test_tabs { open_tab, role }

test "the page shows the map" with test_tabs {
  expect open_tab("/").is_visible(role(:img, "A crayon map of town"))
}
