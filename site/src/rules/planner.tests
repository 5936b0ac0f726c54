// The fewest and the most streets that a night's rides have.
fn lengths_of(level: Level) -> (Int, Int) {
  match level.length {
    :streets(shortest, longest) => (shortest, longest)
    :set_by_nap => (6, 11)
  }
}

test "every night finds a ride of its own length" (level: Level, seed: Int) {
  set_time_limit(120s)
  ride = plan_ride(level, seed)
  (shortest, longest) = lengths_of(level)
  expect shortest <= ride.route.size <= longest
  expect ride.peeks == level.peeks and ride.town.is_cloudy == level.is_cloudy
  expect (ride.nap is not none) == level.has_nap()
}

test "a seed always gives the same ride, and the next seed gives another" {
  expect plan_ride(:film, 7) == plan_ride(:film, 7)
  expect plan_ride(:film, 7) != plan_ride(:film, 8)
}

test "no length of ride is a safe guess" {
  level = each(Level.all)
  lengths = List.filled_by(100, seed => plan_ride(level, seed).route.size)
  (shortest, longest) = lengths_of(level)
  for length in shortest..=longest { expect 5 <= lengths.count(it => it == length) <= 45 }
}

test "there's a practice drive for every town" (level: Level, seed: u16) {
  town = plan_ride(level, seed).town
  expect plan_practice(town, seed) is some(drive) and drive.town == town and drive.nap is none
}

// Sums up the rides, the naps and the practice drives of a night's first twenty towns.
fn fingerprint(level: Level) -> u32 {
  var sum: u32 = 0
  for seed in 0..20 {
    ride = plan_ride(level, seed)
    if ride.nap is some(slept) { sum = sum *% 31 +% u32(slept) }
    for lane in ride.route + (plan_practice(ride.town, seed)?.route else []) {
      left = ride.town.streets.get(lane)?.left.name else ""
      for byte in "{lane.from.x}{lane.from.y}{lane.heading.name}{left}".bytes {
        sum = sum *% 31 +% u32(byte)
      }
    }
  }

  sum
}

// If one of these changes, so have the links that people have shared.
test fingerprint {
  :grandma   => 4_272_798_032
  :swimming  => 3_544_811_564
  :film      => 95_531_458
  :wedding   => 1_435_976_336
  :seaside   => 2_197_392_104
  :fireworks => 9_954_113
  :auntie    => 2_851_233_799
  :ferry     => 682_312_627
}

test "night 1, town 2 has five streets, and its practice drive goes from (3,1) to our house" {
  ride = plan_ride(:grandma, 2)
  drive = plan_practice(ride.town, 2) else panic("there's a practice drive for every town")
  expect ride.route.size == 5 and ride.nap is none
  expect drive.route.first() == Lane(3, 1, :north) and drive.route.last() == Lane(0, 2, :north)
}
