test "Teddy helps on the first night alone, and the last two have no moon" {
  expect Level.all.map(it => it.has_help()) == [true, false, false, false, false]
  expect Level.all.map(it => it.is_cloudy) == [false, false, false, true, true]
}
