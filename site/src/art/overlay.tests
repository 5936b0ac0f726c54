import ../rules/lesson { lessons_of }
import ../rules/level { Level }
import ../rules/night { arrival_time }
import ../rules/planner { plan_ride }
import ../rules/sample { sleepy_night, small_ride, small_town }
import ../words { crayon_note, legend, moral }
import ./sheet { direction_of }

fn marks_for(guess: Guess, legs: Int) -> List<Mark> {
  clues = small_ride().clues([true, false, false, false, false][..legs])
  guess_marks(small_town(), guess, clues, 4500).filter(mark => mark is not :trail(_, _))
}

test "a line that keeps to the streets has its glimpses numbered, and a car at its end" {
  expect marks_for(Guess { leg: 1, lane: Lane(1, 0, :east) }, 3) == [
    Mark.badge("1", Point(17, 0)),
    :badge("2", Point(87, 0)),
    :car(:child, Pose { at: Point(140, 35), forward: Point(0, 1) }),
  ]
}

test "a line that runs off the streets ends in a cross, and has no car" {
  expect marks_for(Guess { leg: 0, lane: Lane(1, 0, :east) }, 3)
    == [Mark.badge("1", Point(87, 0)), :cross(Point(150, 0))]
}

test "a line that can't have come from anywhere begins with a cross" {
  expect marks_for(Guess { leg: 1, lane: Lane(0, 0, :east) }, 2).has(:cross(Point(-10, 0)))
}

// Her marks on the sleepy ride, with the first part right, and number 5 placed like this.
fn sleepy_marks(now: u32, fifth: Lane?) -> List<Mark> {
  var night = sleepy_night(now)
  night.draw(0, Lane(0, 1, :south))
  if fifth is not none { night.draw(4, fifth) }
  ride_marks(night, false)
}

fn trail_ends(marks: [Mark]) -> List<(Point?, Point?)> {
  marks.filter_map(mark => if mark is :trail(_, trail) {
    (trail.first(), trail.last())
  } else {
    none
  })
}

test "the first part stops at the first missed corner, and its car waits there" {
  marks = sleepy_marks(each(21_000, 29_000, 60_000), none)
  expect marks == sleepy_marks(25_000, none)
    and trail_ends(marks) == [(Point(0, 70), Point(70, 70))]
  expect marks.last() == :car(:child, Pose { at: Point(70, 70), forward: Point(0, -1) })
}

test "the second part goes back to the corner where she woke, and has the only car" {
  marks = sleepy_marks(39_500, Lane(0, 1, :north))
  expect trail_ends(marks) == [(Point(0, 70), Point(70, 70)), (Point(0, 70), Point(35, 0))]
  expect marks.filter(mark => mark is not :trail(_, _)) == [
    Mark.badge("1", Point(0, 87)),
    :dashes(Lane(1, 1, :west)),
    :badge("5", Point(0, 53)),
    :car(:child, Pose { at: Point(35, 0), forward: Point(1, 0) }),
  ]
}

test "nothing is dashed between parts that don't meet" {
  fifth = each(Lane(3, 0, :east), Lane(0, 1, :east))
  expect not sleepy_marks(31_000, fifth).any(mark => mark is :dashes(_))
}

fn arrows_in(marks: [Mark]) -> List<Pose> {
  marks.filter_map(mark => if mark is :arrow(pose) { pose } else { none })
}

fn crosses_in(marks: [Mark]) -> List<Point> {
  marks.filter_map(mark => if mark is :cross(at) { at } else { none })
}

fn has_arrow_on(marks: [Mark], car: Pose) -> Bool {
  arrows_in(marks).any(arrow => (arrow.at - car.at).length() < 2.0 and arrow.forward == car.forward)
}

// The points of a street are up to 35 meters from its middle, and those of any other are farther.
fn is_on_street(point: Point, lane: Lane) -> Bool {
  (from, to) = (lane.from, lane.to())
  (point - Point(F64(from.x + to.x), F64(from.y + to.y)) * 35.0).length() < 35.0
}

// She spends a street on each wish, and peeks there if it's true. If she has a guess, she draws it
// as soon as she can.
fn played(ride: Ride, wishes: [Bool], guess: Guess? = none) -> Night {
  var night = Night(ride)
  for wants_peek in wishes {
    night.advance(2000)
    draw_if_able(edit night, guess)
    if wants_peek { night.peek() }
    night.advance(5000)
  }

  draw_if_able(edit night, guess)
  night
}

fn draw_if_able(edit night: Night, guess: Guess?) {
  if guess is some(placed) and night.can_place(placed.leg) { night.draw(placed.leg, placed.lane) }
}

test "all through the replay, an arrow is on the real car, and no cross is on its street" (
  level: Level,
  seed: u8,
  wishes: [Bool; 11],
) {
  night = played(plan_ride(level, seed), wishes)
  lessons = lessons_of(night)
  for now in 0..=arrival_time(night.ride) by 1750 {
    (leg, car) = (leg_at(night.ride, now), pose_at(night.ride, now))
    marks = replay_marks(night, lessons[leg], now)
    expect marks.has(:car(:truth, car)) and has_arrow_on(marks, car)
    expect not crosses_in(marks).any(cross => is_on_street(cross, night.ride.route[leg]))
  }
}

test "once a corner is over, the replay's marks are on just the places in its lesson" (
  level: Level,
  seed: u8,
  wishes: [Bool; 11],
) {
  night = played(plan_ride(level, seed), wishes)
  lessons = lessons_of(night)
  for leg, lesson in lessons {
    // In a corner that she slept through, there's an arrow for each way round it.
    ways = if lesson.doze == :awake {
      lesson.before.size
    } else {
      lessons[leg - 1].kept()
        .sum(lane => Turn.all.count(turn => night.ride.town.has(lane.after(turn))))
    }

    turning = replay_marks(night, lesson, 7000 * leg + 1000)
    expect arrows_in(turning).size == ways and crosses_in(turning).is_empty()

    marks = replay_marks(night, lesson, 7000 * leg + 4000)
    (arrows, crosses) = (arrows_in(marks), crosses_in(marks))
    expect arrows.size == lesson.kept().size and crosses.size == lesson.crossed_out().size
    for i, lane in lesson.kept() {
      expect is_on_street(arrows[i].at, lane) and arrows[i].forward == direction_of(lane.heading)
    }

    for i, lane in lesson.crossed_out() { expect is_on_street(crosses[i], lane) }
  }
}

// How many marks, apart from the real car and its trail, are on a car that's in this place.
fn marks_on(marks: [Mark], car: Pose) -> Int {
  marks.count(mark => match mark {
    :arrow(pose) | :ring(pose) => (pose.at - car.at).length() < 2.0 and pose.forward == car.forward
    else => false
  })
}

test "peek or no peek, the replay's marks tell the places that a glimpse leaves from the rest" (
  level: Level,
  seed: u8,
  wishes: [Bool; 11],
) {
  night = played(plan_ride(level, seed), wishes)
  for leg, lesson in lessons_of(night) {
    now = 7000 * leg + 3500
    (marks, time) = (replay_marks(night, lesson, now), braked_time(night.ride, now))
    on_real_car = marks_on(marks, pose_at(night.ride, now))
    marked_alike = lesson.before.filter(lane => {
      marks_on(marks, cruising(lane, turn_at(night.ride, now), time)) == on_real_car
    })

    is_unseen_home = leg == night.ride.route.size - 1 and not lesson.did_peek
    expect marked_alike == if is_unseen_home { lesson.before } else { lesson.with_peek }
  }
}

test "however she played, the replay holds out nothing for a peek on our street" (
  level: Level,
  seed: u8,
  wishes: [Bool; 11],
) {
  night = played(plan_ride(level, seed), wishes)
  lesson = lessons_of(night)[night.leg()]
  advice = "{moral(lesson, night.leg())} {legend(lesson, night)}"
  expect not advice.contains("would have") and not advice.contains("peek ruled out")
  expect advice.contains("gave you away") == lesson.did_peek
  expect not replay_marks(night, lesson, night.now).any(mark => mark is :ring(_))
}

test "Teddy has an arrow for each place that fits, and one is the car's" (
  seed: u8,
  wishes: [Bool; 4],
) {
  var night = played(plan_ride(:grandma, seed), wishes)
  night.advance(1000)
  marks = ride_marks(night, true)
  expect marks.size == night.ride.possible_lanes(night.peeked).size
  expect has_arrow_on(marks, pose_at(night.ride, night.now))
  expect ride_marks(night, false).is_empty()
}

test "Teddy's arrows spread at each missed corner" {
  moments: List<u32> = [20_500, 21_500, 23_000, 28_500, 30_000, 37_000]
  counts = moments.map(now => {
    night = sleepy_night(now, peeks: [0, 7000, 14_000])
    marks = ride_marks(night, true)
    expect has_arrow_on(marks, pose_at(night.ride, night.now))
    marks.size
  })

  expect counts == [1, 3, 3, 6, 6, 2]
}

test "the replay rings nothing on the slept street, and does on the next" {
  night = sleepy_night(63_000, peeks: [0, 7000, 14_000])
  rings = [3, 4].map(leg => {
    replay_marks(night, lessons_of(night)[leg], 7000 * leg + 3500).count(mark => mark is :ring(_))
  })

  expect rings == [0, 1]
}

test "on night 6, one of Teddy's arrows is always on the car, until it slows down" {
  set_time_limit(120s)
  for seed in 0..200 {
    var night = Night(plan_ride(:fireworks, seed))
    while night.now < arrival_time(night.ride) - 5000 {
      if seed % 4 == night.leg() % 4 { night.peek() }
      expect has_arrow_on(ride_marks(night, true), pose_at(night.ride, night.now))
      night.advance(1750)
    }
  }
}

// The proofs about these two assume that they return.
test "any guess has marks and a note, however far its line runs off the streets" (
  level: Level,
  seed: u8,
  wishes: [Bool; 11],
  legs: u8,
) {
  night = played(plan_ride(level, seed), wishes[..legs % 12])
  choices = List.filled_by(11, leg => leg).filter(leg => night.can_place(leg))
  leg = choices[Int(seed) % choices.size]
  last_of_part = choices
      .filter(it => night.ride.is_after_nap(it) == night.ride.is_after_nap(leg))
      .last()
    else leg
  for lane, _ in night.ride.town.streets {
    guess = Guess { leg, lane }
    line = guess.line(night.clues()).lanes
    is_on_streets = line.all(it => night.ride.town.has(it))
    drawn = played(night.ride, wishes[..legs % 12], guess: guess)
    expect drawn.guesses.for_leg(night.ride, leg) == guess
    expect crosses_in(ride_marks(drawn, level.has_help())).is_empty() == is_on_streets
    expect crayon_note(drawn, last_of_part).contains("don’t fit") != is_on_streets
  }
}

test "her crayon car keeps going while the real one slows down" {
  var night = Night(small_ride())
  night.advance(32_500)
  night.draw(4, Lane(1, 1, :west))
  expect ride_marks(night, false).last()
    == :car(:child, Pose { at: Point(35, 70), forward: Point(-1, 0) })
  expect pose_at(night.ride, night.now).at.x > 41.0
}

test "the replay puts a Z where she settled down, once the car has got there" {
  var night = Night(small_ride())
  night.advance(11_500)
  night.settle()
  (lessons, z) = (lessons_of(night), Mark.badge("Z", Point(105, 0)))
  expect not replay_marks(night, lessons[1], 11_000).any(mark => mark is :badge(_, _))
  expect replay_marks(night, lessons[3], 25_000).has(z)
}

test "however she played, the replay's words name a Z just if its map gets one" (
  level: Level,
  seed: u8,
  wishes: [Bool; 11],
  legs: u8,
  does_settle: Bool,
) {
  var night = played(plan_ride(level, seed), wishes[..legs % 12])
  if does_settle { night.settle() }
  night.advance(100_000)
  lessons = lessons_of(night)
  last_marks = replay_marks(night, lessons[lessons.size - 1], arrival_time(night.ride))
  has_z = last_marks.any(mark => mark is :badge("Z", _))
  for lesson in lessons { expect legend(lesson, night).contains("Z") == has_z }
}

test "however the night ends, her crayon car is level with the real one just if her line is right" (
  level: Level,
  seed: u8,
  early: u16,
) {
  ride = plan_ride(level, seed)
  leg = if ride.nap is some(slept) { slept + 1 } else { 0 }
  settle_at = arrival_time(ride) - early % 20_000
  for lane, _ in ride.town.streets {
    var night = Night(ride)
    night.advance(u32(7000 * leg + 2000))
    night.draw(leg, lane)

    // Before this she was asleep, and couldn't have settled.
    if settle_at >= night.now {
      night.advance(u32(settle_at - night.now))
      night.settle()
    }

    night.advance(100_000)
    (marks, real) = (ending_marks(night), pose_at(ride, night.now))
    is_level = marks.any(mark => {
      :car(:child, hers) = mark else return false
      gap = hers.at - real.at
      hers.forward == real.forward and gap.dot(real.forward).abs() < 0.01 and gap.length() < 10.0
    })

    expect marks.has(:car(:truth, real)) and is_level == (lane == ride.route[leg])
  }
}
