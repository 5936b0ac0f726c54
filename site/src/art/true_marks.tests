import ../rules/grid { Lane, Turn }
import ../rules/lesson { lessons_of }
import ../rules/level { Level }
import ../rules/planner { plan_ride }
import ../rules/sample { played, sleepy_night, small_ride }
import ../words { legend, moral }
import ./marks { arrows_in, crosses_in, has_arrow_on }
import ./point { Point }
import ./sheet { direction_of }

// The points of a street are up to 35 meters from its middle, and those of any other are farther.
fn is_on_street(point: Point, lane: Lane) -> Bool {
  (from, to) = (lane.from, lane.to())
  (point - Point(F64(from.x + to.x), F64(from.y + to.y)) * 35.0).length() < 35.0
}

test "all through the replay, an arrow is on the real car, and no cross is on its street" (
  level: Level,
  seed: u8,
  wishes: [Bool; 11],
) {
  night = played(plan_ride(level, seed), wishes)
  lessons = lessons_of(night)
  for now in 0..=arrival_time(night.ride) by 1750 {
    (leg, car) = (leg_at(night.ride, now), pose_at(night.ride, now))
    marks = replay_marks(night, lessons[leg], now)
    expect marks.has(:car(:truth, car)) and has_arrow_on(marks, car)
    expect not crosses_in(marks).any(cross => is_on_street(cross, night.ride.route[leg]))
  }
}

test "once a corner is over, the replay's marks are on just the places in its lesson" (
  level: Level,
  seed: u8,
  wishes: [Bool; 11],
) {
  night = played(plan_ride(level, seed), wishes)
  lessons = lessons_of(night)
  for leg, lesson in lessons {
    // In a corner that she slept through, there's an arrow for each way round it.
    ways = if lesson.doze == :awake {
      lesson.before.size
    } else {
      lessons[leg - 1].kept()
        .sum(lane => Turn.all.count(turn => night.ride.town.has(lane.after(turn))))
    }

    turning = replay_marks(night, lesson, 7000 * leg + 1000)
    expect arrows_in(turning).size == ways and crosses_in(turning).is_empty()

    marks = replay_marks(night, lesson, 7000 * leg + 4000)
    (arrows, crosses) = (arrows_in(marks), crosses_in(marks))
    expect arrows.size == lesson.kept().size and crosses.size == lesson.crossed_out().size
    for i, lane in lesson.kept() {
      expect is_on_street(arrows[i].at, lane) and arrows[i].forward == direction_of(lane.heading)
    }

    for i, lane in lesson.crossed_out() { expect is_on_street(crosses[i], lane) }
  }
}

// How many marks, apart from the real car and its trail, are on a car that's in this place.
fn marks_on(marks: [Mark], car: Pose) -> Int {
  marks.count(mark => match mark {
    :arrow(pose) | :ring(pose) => (pose.at - car.at).length() < 2.0 and pose.forward == car.forward
    else => false
  })
}

test "peek or no peek, the replay's marks tell the places that a glimpse leaves from the rest" (
  level: Level,
  seed: u8,
  wishes: [Bool; 11],
) {
  night = played(plan_ride(level, seed), wishes)
  for leg, lesson in lessons_of(night) {
    now = 7000 * leg + 3500
    (marks, time) = (replay_marks(night, lesson, now), braked_time(night.ride, now))
    on_real_car = marks_on(marks, pose_at(night.ride, now))
    marked_alike = lesson.before.filter(lane => {
      marks_on(marks, cruising(lane, turn_at(night.ride, now), time)) == on_real_car
    })

    is_unseen_home = leg == night.ride.route.size - 1 and not lesson.did_peek
    expect marked_alike == if is_unseen_home { lesson.before } else { lesson.with_peek }
  }
}

test "however she played, the replay holds out nothing for a peek on our street" (
  level: Level,
  seed: u8,
  wishes: [Bool; 11],
) {
  night = played(plan_ride(level, seed), wishes)
  lesson = lessons_of(night)[night.leg()]
  advice = "{moral(lesson, night.leg())} {legend(lesson, night)}"
  expect not advice.contains("would have") and not advice.contains("peek ruled out")
  expect advice.contains("gave you away") == lesson.did_peek
  expect not replay_marks(night, lesson, night.now).any(mark => mark is :ring(_))
}

test "the replay rings nothing on the slept street, and does on the next" {
  night = sleepy_night(63_000, peeks: [0, 7000, 14_000])
  rings = [3, 4].map(leg => {
    replay_marks(night, lessons_of(night)[leg], 7000 * leg + 3500).count(mark => mark is :ring(_))
  })

  expect rings == [0, 1]
}

test "the replay puts a Z where she settled down, once the car has got there" {
  var night = Night(small_ride())
  night.advance(11_500)
  night.settle()
  (lessons, z) = (lessons_of(night), Mark.badge("Z", Point(105, 0)))
  expect not replay_marks(night, lessons[1], 11_000).any(mark => mark is :badge(_, _))
  expect replay_marks(night, lessons[3], 25_000).has(z)
}

test "however she played, the replay's words name a Z just if its map gets one" (
  level: Level,
  seed: u8,
  wishes: [Bool; 11],
  legs: u8,
  does_settle: Bool,
) {
  var night = played(plan_ride(level, seed), wishes[..legs % 12])
  if does_settle { night.settle() }
  night.advance(100_000)
  lessons = lessons_of(night)
  last_marks = replay_marks(night, lessons[lessons.size - 1], arrival_time(night.ride))
  has_z = last_marks.any(mark => mark is :badge("Z", _))
  for lesson in lessons { expect legend(lesson, night).contains("Z") == has_z }
}

test "however the night ends, her crayon car is level with the real one just if her line is right" (
  level: Level,
  seed: u8,
  early: u16,
) {
  ride = plan_ride(level, seed)
  leg = if ride.nap is some(slept) { slept + 1 } else { 0 }
  settle_at = arrival_time(ride) - early % 20_000
  for lane, _ in ride.town.streets {
    var night = Night(ride)
    night.advance(u32(7000 * leg + 2000))
    night.draw(leg, lane)

    // Before this she was asleep, and couldn't have settled.
    if settle_at >= night.now {
      night.advance(u32(settle_at - night.now))
      night.settle()
    }

    night.advance(100_000)
    (marks, real) = (ending_marks(night), pose_at(ride, night.now))
    is_level = marks.any(mark => {
      :car(:child, hers) = mark else return false
      gap = hers.at - real.at
      hers.forward == real.forward and gap.dot(real.forward).abs() < 0.01 and gap.length() < 10.0
    })

    expect marks.has(:car(:truth, real)) and is_level == (lane == ride.route[leg])
  }
}
