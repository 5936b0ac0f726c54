import ./grid { Lane }
import ./sample { sleepy_night, small_ride, small_route }

fn ending_of(take night: Night, settle_at: u32) -> List<Star> {
  night.advance(settle_at - u32(night.now))
  night.settle()
  night.advance(60_000)
  Star.all.filter(it => is_earned(it, night))
}

// `start` is where she says that the first street is.
fn stars(peeks: Int, settle_at: u32, start: Lane?) -> List<Star> {
  var night = Night(small_ride())
  night.draw(0, start)
  for _ in 0..peeks {
    night.peek()
    night.advance(7000)
  }

  ending_of(night, settle_at)
}

test "each star is earned for its own reason" {
  expect stars(1, 30_000, small_route[0]) == [Star.carried, :crayon, :thrifty]
  expect stars(2, 30_000, small_route[0]) == [Star.carried, :crayon]
  expect stars(1, 30_000, none) == [Star.carried, :thrifty]
  expect stars(1, 34_000, small_route[0]) == [Star.crayon]
  expect stars(0, 0, small_route[1]).is_empty()
}

// She peeks on numbers 1 and 5, places them like this, and settles at 57 seconds.
fn sleepy_stars(first: Lane?, fifth: Lane?) -> List<Star> {
  var night = sleepy_night(30_000, peeks: [0, 30_000])
  night.draw(0, first)
  night.draw(4, fifth)
  ending_of(night, 57_000)
}

test sleepy_stars {
  Lane(0, 1, :south), Lane(0, 1, :north) => [:carried, :crayon, :thrifty]
  none, Lane(0, 1, :north)               => [:carried, :thrifty]
  Lane(0, 1, :south), none               => [:carried, :thrifty]
  Lane(0, 1, :south), Lane(2, 1, :east)  => [:carried, :thrifty]
  Lane(0, 0, :south), Lane(0, 1, :north) => [:carried, :thrifty]
}

test "the first part is enough if the night ends before she wakes" {
  var night = sleepy_night(0)
  settle_at: u32 = each(12_500, 15_000, 19_999)
  expect ending_of(night, settle_at).is_empty()
  night.draw(0, Lane(0, 1, :south))
  expect ending_of(night, settle_at) == [Star.crayon]
}

test "stars that were saved on the first five nights are kept, and the sixth comes next" {
  chart = json.decode<Chart>(`{"best":{"grandma":3,"swimming":1,"film":2,"wedding":1,"seaside":2}}`)
  expect Level.all.map(level => Int(chart.stars_for(level))) == [3, 1, 2, 1, 2, 0, 0, 0]
  expect chart.next_level() == :fireworks
}

test "the next night is the first one without a star" {
  var chart = Chart {}
  chart.record(:grandma, 1)
  chart.record(:film, 3)
  expect chart.next_level() == :swimming
  for level in Level.all { chart.record(level, 2) }
  expect chart.next_level() == :ferry and chart.stars_for(:film) == 3
}
