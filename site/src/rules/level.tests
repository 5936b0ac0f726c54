fn nights_where(condition: fn(Level) -> Bool) -> List<Int> {
  Level.all.filter(condition).map(it => it.number())
}

test "Teddy helps on two nights, three have no moon, and the last three have a nap" {
  expect nights_where(it => it.has_help()) == [1, 6]
  expect nights_where(it => it.is_cloudy) == [4, 5, 8]
  expect nights_where(it => it.has_nap()) == [6, 7, 8] and Level.all.size == 8
}

test "each sleepy night has three peeks, and the size of an earlier one" {
  (sleepy, earlier) =
    each((Level.fireworks, Level.film), (Level.auntie, Level.film), (Level.ferry, Level.seaside))
  expect (sleepy.columns, sleepy.rows, sleepy.peeks) == (earlier.columns, earlier.rows, 3)
}
