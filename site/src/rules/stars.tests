import ./sample { small_ride, small_route }

fn played(peeks: Int, settle_at: u32) -> Night {
  var night = Night(small_ride())
  for _ in 0..peeks {
    night.peek()
    night.advance(7000)
  }

  night.advance(settle_at - u32(night.now))
  night.settle()
  night.advance(60_000)
  night
}

fn stars(night: Night, line: [Lane]) -> List<Star> {
  Star.all.filter(it => is_earned(it, night, line))
}

test "each star is earned for its own reason" {
  expect stars(played(1, 30_000), small_route) == [Star.carried, :found, :thrifty]
  expect stars(played(2, 30_000), small_route) == [Star.carried, :found]
  expect stars(played(1, 30_000), []) == [Star.carried, :thrifty]
  expect stars(played(1, 34_000), small_route) == [Star.found]
  expect stars(played(0, 0), small_route[1..3]).is_empty()
}

test "the next night is the first one without a star" {
  var chart = Chart {}
  chart.record(:grandma, 1)
  chart.record(:film, 3)
  expect chart.next_level() == :swimming
  for level in Level.all { chart.record(level, 2) }
  expect chart.next_level() == :seaside and chart.stars_for(:film) == 3
}
