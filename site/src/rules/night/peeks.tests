import ../sample { small_ride }

test "a peek lasts until the corner, and asking twice costs one" {
  var night = Night(small_ride())
  night.peek()
  night.peek()
  night.advance(6999)
  expect night.is_peeking() and night.peeks_left() == 1
  night.advance(1)
  expect not night.is_peeking() and night.peeked == [true, false]
}

test "she can't peek once the peeks have run out" {
  var night = Night(small_ride())
  for _ in 0..3 {
    night.peek()
    night.advance(7000)
  }

  expect night.peeked == [true, true, false, false]
}
