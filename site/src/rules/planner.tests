test "every night finds a ride of its own length" (level: Level, seed: Int) {
  set_time_limit(120s)
  ride = plan_ride(level, seed)
  expect level.shortest <= ride.route.size <= level.longest
  expect ride.peeks == level.peeks and ride.town.is_cloudy == level.is_cloudy
}

test "a seed always gives the same ride, and the next seed gives another" {
  expect plan_ride(:film, 7) == plan_ride(:film, 7)
  expect plan_ride(:film, 7) != plan_ride(:film, 8)
}

test "no length of ride is a safe guess" {
  level = each(Level.all)
  lengths = List.filled_by(100, seed => plan_ride(level, seed).route.size)
  for length in level.shortest..=level.longest {
    expect 5 <= lengths.count(it => it == length) <= 45
  }
}

test "there's a practice drive for every town" (level: Level, seed: u16) {
  town = plan_ride(level, seed).town
  expect plan_practice(town, seed)?.town == town
}
