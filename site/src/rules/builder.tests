import ./grid { Turn }

fn built(level: Level, seed: u32) -> Town {
  var rng = random.new(seed)
  build_town(level, edit rng)
}

test "a town has one house of ours, and its share of landmarks" (level: Level, seed: u32) {
  // Each side of each street is on the right of just one lane.
  sights = built(level, seed).streets.values().map(street => street.right)
  expect sights.count(it => it == :home) == 1
  expect sights.count(it => it.is_landmark) == level.landmarks + 1
}

test "every junction can be reached, and none is a dead end" (level: Level, seed: u32) {
  town = built(level, seed)
  expect town.streets.all((lane, _) => Turn.all.any(turn => town.has(lane.after(turn))))

  var reached = Set.of([Junction { x: 0, y: 0 }])
  for _ in 0..level.columns * level.rows {
    for lane, _ in town.streets {
      if reached.has(lane.from) { reached.add(lane.to()) }
    }
  }

  expect reached.size == level.columns * level.rows
}
