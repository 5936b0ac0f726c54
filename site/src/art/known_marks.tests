import ../rules/level { Level }
import ../rules/night { arrival_time }
import ../rules/planner { plan_ride }
import ../rules/sample { played, sleepy_night, small_ride, small_town }
import ../words { crayon_note }
import ./drive { pose_at }
import ./marks { crosses_in, has_arrow_on }
import ./point { Point }

fn marks_for(guess: Guess, legs: Int) -> List<Mark> {
  clues = small_ride().clues([true, false, false, false, false][..legs])
  guess_marks(small_town(), guess, clues, 4500).filter(mark => mark is not :trail(_, _))
}

test "a line that keeps to the streets has its glimpses numbered, and a car at its end" {
  expect marks_for(Guess { leg: 1, lane: Lane(1, 0, :east) }, 3) == [
    Mark.badge("1", Point(17, 0)),
    :badge("2", Point(87, 0)),
    :car(:child, Pose { at: Point(140, 35), forward: Point(0, 1) }),
  ]
}

test "a line that runs off the streets ends in a cross, and has no car" {
  expect marks_for(Guess { leg: 0, lane: Lane(1, 0, :east) }, 3)
    == [Mark.badge("1", Point(87, 0)), :cross(Point(150, 0))]
}

test "a line that can't have come from anywhere begins with a cross" {
  expect marks_for(Guess { leg: 1, lane: Lane(0, 0, :east) }, 2).has(:cross(Point(-10, 0)))
}

// Her marks on the sleepy ride, with the first part right, and number 5 placed like this.
fn sleepy_marks(now: u32, fifth: Lane?) -> List<Mark> {
  var night = sleepy_night(now)
  night.draw(0, Lane(0, 1, :south))
  if fifth is not none { night.draw(4, fifth) }
  ride_marks(night, false)
}

fn trail_ends(marks: [Mark]) -> List<(Point?, Point?)> {
  marks.filter_map(mark => if mark is :trail(_, trail) {
    (trail.first(), trail.last())
  } else {
    none
  })
}

test "the first part stops at the first missed corner, and its car waits there" {
  marks = sleepy_marks(each(21_000, 29_000, 60_000), none)
  expect marks == sleepy_marks(25_000, none)
    and trail_ends(marks) == [(Point(0, 70), Point(70, 70))]
  expect marks.last() == :car(:child, Pose { at: Point(70, 70), forward: Point(0, -1) })
}

test "the second part goes back to the corner where she woke, and has the only car" {
  marks = sleepy_marks(39_500, Lane(0, 1, :north))
  expect trail_ends(marks) == [(Point(0, 70), Point(70, 70)), (Point(0, 70), Point(35, 0))]
  expect marks.filter(mark => mark is not :trail(_, _)) == [
    Mark.badge("1", Point(0, 87)),
    :dashes(Lane(1, 1, :west)),
    :badge("5", Point(0, 53)),
    :car(:child, Pose { at: Point(35, 0), forward: Point(1, 0) }),
  ]
}

test "nothing is dashed between parts that don't meet" {
  fifth = each(Lane(3, 0, :east), Lane(0, 1, :east))
  expect not sleepy_marks(31_000, fifth).any(mark => mark is :dashes(_))
}

test "Teddy has an arrow for each place that fits, and one is the car's" (
  seed: u8,
  wishes: [Bool; 4],
) {
  var night = played(plan_ride(:grandma, seed), wishes)
  night.advance(1000)
  marks = ride_marks(night, true)
  expect marks.size == night.ride.possible_lanes(night.peeked).size
  expect has_arrow_on(marks, pose_at(night.ride, night.now))
  expect ride_marks(night, false).is_empty()
}

test "Teddy's arrows spread at each missed corner" {
  moments: List<u32> = [20_500, 21_500, 23_000, 28_500, 30_000, 37_000]
  counts = moments.map(now => {
    night = sleepy_night(now, peeks: [0, 7000, 14_000])
    marks = ride_marks(night, true)
    expect has_arrow_on(marks, pose_at(night.ride, night.now))
    marks.size
  })

  expect counts == [1, 3, 3, 6, 6, 2]
}

test "on night 6, one of Teddy's arrows is always on the car, until it slows down" {
  set_time_limit(120s)
  for seed in 0..200 {
    var night = Night(plan_ride(:fireworks, seed))
    while night.now < arrival_time(night.ride) - 5000 {
      if seed % 4 == night.leg() % 4 { night.peek() }
      expect has_arrow_on(ride_marks(night, true), pose_at(night.ride, night.now))
      night.advance(1750)
    }
  }
}

// The proofs about these two assume that they return.
test "any guess has marks and a note, however far its line runs off the streets" (
  level: Level,
  seed: u8,
  wishes: [Bool; 11],
  legs: u8,
) {
  night = played(plan_ride(level, seed), wishes[..legs % 12])
  choices = List.filled_by(11, leg => leg).filter(leg => night.can_place(leg))
  leg = choices[Int(seed) % choices.size]
  last_of_part = choices
      .filter(it => night.ride.is_after_nap(it) == night.ride.is_after_nap(leg))
      .last()
    else leg
  for lane, _ in night.ride.town.streets {
    guess = Guess { leg, lane }
    line = guess.line(night.clues()).lanes
    is_on_streets = line.all(it => night.ride.town.has(it))
    drawn = played(night.ride, wishes[..legs % 12], guess: guess)
    expect drawn.guesses.for_leg(night.ride, leg) == guess
    expect crosses_in(ride_marks(drawn, level.has_help())).is_empty() == is_on_streets
    expect crayon_note(drawn, last_of_part).contains("don’t fit") != is_on_streets
  }
}

test "her crayon car keeps going while the real one slows down" {
  var night = Night(small_ride())
  night.advance(32_500)
  night.draw(4, Lane(1, 1, :west))
  expect ride_marks(night, false).last()
    == :car(:child, Pose { at: Point(35, 70), forward: Point(-1, 0) })
  expect pose_at(night.ride, night.now).at.x > 41.0
}
