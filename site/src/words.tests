import ./rules/grid { Lane }
import ./rules/lesson { lessons_of }
import ./rules/planner { plan_ride }
import ./rules/sample { sleepy_night, small_ride, street }
import ./rules/town { Sight }

test "a glimpse is described from left to right" {
  expect describe(Glimpse { street: street(:steeple, :pines), moon: :behind })
    == "a steeple on the left, pines on the right, orange lamps, moon behind"
  expect describe(Glimpse { street: street(:oaks, :oaks), moon: none })
    == "oaks on both sides, orange lamps"
}

test "nothing gives away our street until it's too late to settle" {
  var night = Night(small_ride())
  night.advance(33_000)
  expect narration(night) == "Street 5. The car goes straight on."
  night.advance(1)
  expect narration(night) == "Gravel under the wheels. This is the driveway!"
}

test "she's told of no turn that she slept through" {
  expect narration(sleepy_night(each(20_000, 22_000, 29_999), peeks: [19_500]))
    == "You’ve really nodded off, and you’re dreaming."
  expect narration(sleepy_night(30_000)) == "Street 5. You wake up, and you’ve missed two turns."
  expect narration(sleepy_night(35_000)) == "Street 6. The car turns right."
}

test "the note says when the two parts don't meet, whichever of them is chosen" {
  (fifth, do_meet) = each(
    (Lane(0, 1, :north), true),
    (Lane(2, 1, :east), true),
    (Lane(3, 0, :east), false),
    (Lane(0, 1, :east), false),
  )
  var night = sleepy_night(30_000)
  night.draw(4, fifth)
  expect not crayon_note(night, 4).contains("meet")
  expect crayon_note(night, 0).starts_with("Tap the street")

  night.draw(0, Lane(0, 1, :south))
  for leg in [0, 4] {
    expect crayon_note(night, leg).ends_with("The parts don’t meet.") != do_meet
  }
}

test "each sight and each place of the moon is called by its own name" {
  expect Sight.all.all(
    sight => sight.label.ends_with(sight.name.replace("_", " ")) or sight == :home
  )
  for moon in Bearing.all {
    expect describe(Glimpse { street: street(:sky, :sky), moon }).ends_with(moon.name)
  }
}

fn moral_of(before: Int, after: Int, did_peek: Bool) -> Text {
  lesson = Lesson {
    turn: :left,
    glimpse: Glimpse { street: street(:sky, :sky), moon: none },
    did_peek,
    before: List.filled(before, Lane(0, 0, :east)),
    with_peek: List.filled(after, Lane(0, 0, :east)),
  }

  "{tally(lesson)}. {moral(lesson, 1)}"
}

test moral_of {
  1, 1, true  => "1 → 1 place. By now only one place fit, the real one. You could have saved this peek."
  1, 1, false => "1 place. By now only one place fit, the real one. There was no need to peek."
  3, 3, true  => "3 → 3 places. After this corner, 3 places fit. Your peek ruled out none, since they all look alike."
  3, 2, false => "3 places. After this corner, 3 places fit. A peek would have ruled out 1, leaving 2."
  3, 1, true  => "3 → 1 place. After this corner, 3 places fit. Your peek ruled out 2, leaving only the real one."
}

test "the replay says how many places the nap left, and whether she should have kept a peek" {
  spent = lessons_of(sleepy_night(63_000, peeks: [0, 7000, 14_000]))
  expect moral(spent[4], 4)
    == "The nap left 6 places. You woke with no peek left, and should have kept one. A peek would have ruled out 5, leaving only the real one."

  kept = lessons_of(sleepy_night(63_000, peeks: [0, 30_000]))
  expect moral(kept[4], 4)
    == "The nap left 8 places. Your peek ruled out 7, leaving only the real one."
}

test "the replay says nothing of a peek on the slept street" {
  night = sleepy_night(63_000, peeks: [0, 7000])
  lesson = lessons_of(night)[3]
  expect moral(lesson, 3) == "You slept through this street. With its corner missed, 3 places fit."
  expect recollection(lesson).starts_with("You slept past")
    and not legend(lesson, night).contains("peek")
}

test "where she peeked, the replay names the crosses, and a Z if she settled" {
  var night = sleepy_night(1000, peeks: [0])
  lesson = lessons_of(night)[0]
  expect legend(lesson, night) == "Green arrows still fit, and crosses are ruled out."
  night.settle()
  expect legend(lesson, night)
    == "Green arrows still fit, crosses are ruled out, and Z is where you settled down."
}

// A plain version, which drives from `start` by the route's turns until the nap, and then tries
// each way of getting to the street where she wakes.
fn could_have_come_from(start: Lane, night: Night, slept: Int) -> Bool {
  (town, route) = (night.ride.town, night.ride.route)
  var car = start
  for leg in 0..slept {
    for turn in Turn.all {
      if leg > 0 and route[leg - 1].after(turn) == route[leg] { car = car.after(turn) }
    }

    if not town.has(car) { return false }
    if night.peeked[leg] and town.glimpse(car) != town.glimpse(route[leg]) { return false }
  }

  Turn.all.any(into => {
    town.has(car.after(into))
      and Turn.all.any(out => car.after(into).after(out) == route[slept + 1])
  })
}

test "on a sleepy night, the crayon star and its words go by where she could have come from" (
  seed: u16,
  wishes: [Bool; 4],
) {
  set_time_limit(120s)
  ride = plan_ride(each(Level.fireworks, Level.ferry), seed)
  slept = ride.nap else panic("it's a sleepy night")
  var woken = Night(ride)
  for leg in 0..slept + 2 {
    if wishes.get(leg) == true { woken.peek() }
    woken.advance(7000)
  }

  woken.draw(slept + 1, ride.route[slept + 1])
  for start, _ in ride.town.streets {
    var night = copy woken
    night.draw(0, start)
    night.advance(100_000)
    does_fit = could_have_come_from(start, night, slept)
    expect is_earned(:crayon, night) == does_fit
    expect star_label(:crayon, night)
      .ends_with(if does_fit and start != ride.route[0] { "fit every clue" } else { "was right" })
  }
}
