import test_tabs { BrowserTab, wait }
import ./playing { open_ride, sleepy_twin_seeds, twin_seeds }
import ./rules/level { Level }

type FakeSpeaker {}

FakeSpeaker is Speaker {
  fn sound(self, _note: Note) {}
}

with test_tabs, Speaker = FakeSpeaker {}

// Starts the ride, and presses each key at its time. It returns every note that's played, with the
// end of the half second that it began in.
fn listen(tab: BrowserTab, keys: [(Int, Str)], end: Int) -> List<(Int, Note)> {
  earlier = Speaker.sound.calls.size
  var heard = List<(Int, Note)>()
  tab.click("Shut your eyes")
  for now in 500..=end by 500 {
    wait(500ms)
    for (time, key) in keys {
      if time == now { tab.press(key) }
    }

    heard.append(Speaker.sound.calls[earlier + heard.size..].map(call => (now, call.args.note)))
  }

  heard
}

// twins.tests says what these rides share. Only the first is on our street from 35 seconds.
test "until the driveway, the twin rides sound the same" {
  set_time_limit(120s)
  twins = twin_seeds.map(seed => {
    tab = open_ride(:wedding, seed)
    heard = listen(tab, [(28_500, "space"), (38_000, "s")], 40_000)
    tab.close()
    heard
  })

  expect twins[0] == twins[1]

  // There was something to compare: in the last second, the engine was humming.
  expect twins[0].filter(it => it.0 > 39_000).map(it => it.1.pitch) == [55.0, 82.0]
}

// twins.tests has these too. They take different turns while she sleeps.
test "until a felt turn differs, the sleepy twins sound the same" {
  set_time_limit(120s)
  twins = sleepy_twin_seeds.map(seed => {
    tab = open_ride(:ferry, seed)
    heard = listen(tab, [(23_000, "space")], 34_500)
    tab.close()
    heard
  })

  expect twins[0] == twins[1] and twins[0].count(it => it.1.length < 0.1) == 12
}

test "the signal ticks six times for a left or a right turn, and at no other time" {
  set_time_limit(120s)

  // The first goes left, left, left and straight on, and the second right, straight, right and
  // left.
  (level, seed, ticks) = each((Level.grandma, 2, [6, 6, 6, 0]), (Level.film, 1564, [6, 0, 6, 6]))
  times = listen(open_ride(level, seed), [], 34_000).filter(it => it.1.length < 0.1).map(it => it.0)
  corners = [7000, 14_000, 21_000, 28_000]
  expect corners.map(corner => times.count(time => corner <= time <= corner + 2000)) == ticks
  expect times.size == 18
}

test "with Mute on, a ride and its ending play no note" {
  set_time_limit(120s)
  wants_quiet = each(true, false)
  tab = open_ride(:grandma, 2)
  if wants_quiet { tab.click("Mute") }
  pitches = listen(tab, [(29_000, "s")], 45_000).map(it => it.1.pitch)
  expect tab.is_visible("Carried all the way to bed")
  if wants_quiet {
    expect Speaker.sound.calls.is_empty()
  } else {
    // These are in the hum, the signal and the lullaby.
    expect pitches.has(55.0) and pitches.has(1100.0) and pitches.has(1046.5)
  }
}

test "the signal doesn't tick at the two corners that she sleeps through" {
  set_time_limit(120s)

  // naps.tests has this ride, which turns left or right at all five corners.
  times =
    listen(open_ride(:fireworks, 57), [], 38_000).filter(it => it.1.length < 0.1).map(it => it.0)
  corners = [7000, 14_000, 21_000, 28_000, 35_000]
  expect corners.map(corner => times.count(time => corner <= time <= corner + 2000))
    == [6, 6, 0, 0, 6]
  expect times.size == 18
}

fn ticks_with_skips(level: Level, seed: Int, skips: [Int]) -> Int {
  tab = open_ride(level, seed)
  heard = listen(tab, skips.map(time => (time, "n")), 5000)
  tab.close()
  heard.count(it => it.1.length < 0.1)
}

// Half a second has time for two ticks.
test "the signal ticks for a turn that she skips to, and stops for the nap and the gravel" {
  set_time_limit(120s)
  expect ticks_with_skips(:grandma, 2, [1000]) == 6

  // This goes straight on and right, and then she nods off and wakes.
  expect ticks_with_skips(:fireworks, 11, [500, 1000, 3500, 4000]) == 6
  expect ticks_with_skips(:fireworks, 11, [500, 1000, 1500]) == 2

  // This goes left, straight on, left, and left into our street.
  expect ticks_with_skips(:grandma, 4, [500, 1000, 1500, 2000, 2500]) == 6
}
