import ../sample { sleepy_night }

test "a peek ends when she nods off, and she can have another when she wakes" {
  var night = sleepy_night(19_999, peeks: [19_500])
  expect night.is_peeking() and night.can_settle()
  night.advance(1)
  expect night.is_asleep() and not night.is_peeking()
  night.advance(10_000)
  night.peek()
  expect night.is_peeking() and night.peeked == [false, false, true, false, true]
}

test "in her sleep, a peek and settling down do nothing and cost nothing" {
  asleep = sleepy_night(each(20_000, 20_999, 21_000, 27_999, 28_000, 29_999))
  var night = copy asleep
  night.peek()
  night.settle()
  expect night == asleep and night.can_draw()
}

test "if she had settled before she nodded off, the giggles come on time" {
  var night = sleepy_night(15_000)
  night.settle()
  night.advance(60_000)
  expect night.outcome() == :giggled and night.now == 23_000
}
