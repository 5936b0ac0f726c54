// The marks that show where the car really is: on the practice drive, at the ending and in the
// replay. None of them may show during a ride.
import ../rules/lesson { Lesson }
import ../rules/night { Night, arrival_time, leg_at, leg_time }
import ../rules/ride { Ride }
import ./drive { Pose, braked_time, corner_time, cruising, pose_at, trail_of, turn_at }
import ./known_marks { arrow_marks, her_marks, kept_right, line_marks }
import ./marks { Mark }

// Where a car really is, and the way that it came.
pub fn car_marks(ride: Ride, now: Int) -> List<Mark> {
  trail = trail_of(0, leg_at(ride, now), braked_time(ride, now), (leg, time) => {
    cruising(ride.route[leg], turn_at(ride, leg * leg_time), time)
  })

  [:trail(:truth, trail), :car(:truth, pose_at(ride, now))]
}

// All that's on the map once the night is over.
pub fn ending_marks(night: Night) -> List<Mark> {
  latest = night.guesses.for_leg(night.ride, night.leg())
  is_right = latest is some(guess) and guess.is_on_route(night.ride)
  hers = if is_right { right_line_marks(night) } else { her_marks(night) }
  hers + car_marks(night.ride, night.now)
}

// There's nothing left to give away, so her car has slowed down with the real one, and parks when
// it does.
fn right_line_marks(night: Night) -> List<Mark> {
  (ride, now) = (night.ride, night.now)
  marks = line_marks(ride.town, night.guesses, night.clues(), braked_time(ride, now))
  if now < arrival_time(ride) { return marks }
  marks.map(mark => match mark {
    :car(author, pose) => Mark.car(author, parked_beside(ride, pose))
    else => mark
  })
}

// It's on the far side from our house, so that both cars and the house all show.
fn parked_beside(ride: Ride, pose: Pose) -> Pose {
  is_home_on_right = ride.town.streets.get(ride.route[ride.route.size - 1])?.right == :home
  Pose { ..pose, at: pose.at + pose.forward.to_right() * if is_home_on_right { -9.0 } else { 9.0 } }
}

// The real car, and all the others that she couldn't have told from it. A glimpse takes effect
// once the corner is over. If she missed a safe one, the places that it would have left get a ring.
pub fn replay_marks(night: Night, lesson: Lesson, now: Int) -> List<Mark> {
  (turn, time) = (turn_at(night.ride, now), braked_time(night.ride, now))
  lanes = if time < corner_time { lesson.before } else { lesson.kept() }
  clues = night.ride.clues(night.peeks_before(leg_at(night.ride, now) + 1))
  var marks = arrow_marks(night.ride.town, clues, lanes, time)
  if time >= corner_time {
    marks.append(lesson.crossed_out().map(lane => :cross(cruising(lane, :straight, 3000).at)))
  }

  if time >= corner_time and lesson.offers_peek() {
    marks.append(lesson.with_peek.map(lane => :ring(kept_right(cruising(lane, turn, time)))))
  }

  if night.settled_at is some(settled_at) and settled_at <= now {
    marks.push(:badge("Z", pose_at(night.ride, settled_at).at))
  }

  marks + car_marks(night.ride, now)
}
