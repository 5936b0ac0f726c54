// Which marks go on the map. Those that show during a ride use only her clues.
import ../rules/clues { Clue }
import ../rules/grid { Lane, Turn }
import ../rules/guess { Guess }
import ../rules/lesson { Lesson }
import ../rules/night { Night, arrival_time, leg_at, leg_time, night_gives_nothing_away }
import ../rules/ride { Ride }
import ../rules/town { Town }
import ./drive { Pose, braked_time, corner_time, cruising, pose_at, time_in_leg, turn_at }
import ./marks { Mark }
import ./point { Point }

// A car that's `time` into this leg, in this lane.
fn pose_on(leg: Int, lane: Lane, clues: [Clue], time: Int) -> Pose {
  cruising(lane, clues[leg].turn, time)
}

// The track of a car from the start of leg `first`, until it's `time` into the line's last leg.
fn trail_of(line: [Lane], clues: [Clue], first: Int, time: Int) -> List<Point> {
  var trail = List<Point>()
  for leg in first..line.size {
    end = if leg == line.size - 1 { time } else { leg_time }
    for moment in 0..end by 500 { trail.push(pose_on(leg, line[leg], clues, moment).at) }
  }

  trail + [pose_on(line.size - 1, line[line.size - 1], clues, time).at]
}

// Her line goes as far each way as the streets allow. It has a cross where it leaves them, or else
// a car that's `time` into the latest leg.
fn guess_marks(town: Town, guess: Guess, clues: [Clue], time: Int) -> List<Mark> {
  line = guess.line(clues).lanes
  first = (line[..guess.leg].find_last_where(lane => not town.has(lane)) else -1) + 1
  end = first + (line[first..].find_where(lane => not town.has(lane)) else line.size - first)
  trail = if end < line.size {
    trail_of(line[..end + 1], clues, first, corner_time)
  } else {
    trail_of(line, clues, first, time)
  }

  var marks: List<Mark> = [:trail(:child, trail)]
  for leg in first..end {
    if leg == guess.leg or clues[leg].glimpse is not none {
      marks.push(:badge("{leg + 1}", cruising(line[leg], :straight, 2700).at))
    }
  }

  if first > 0 { marks.push(:cross(trail[0])) }
  last = line.size - 1
  marks.push(
    if end < line.size {
      :cross(trail[trail.size - 1])
    } else {
      :car(:child, pose_on(last, line[last], clues, time))
    }
  )
  marks
}

// An arrow for each lane that the car could be in. They keep to the right, so that two which are
// going opposite ways can pass.
fn arrow_marks(lanes: [Lane], turn: Turn?, time: Int) -> List<Mark> {
  lanes.map(lane => :arrow(kept_right(cruising(lane, turn, time))))
}

fn kept_right(pose: Pose) -> Pose { Pose { ..pose, at: pose.at + pose.forward.to_right() * 1.5 } }

fn her_marks(night: Night, guess: Guess?) -> List<Mark> {
  placed = guess else return []
  guess_marks(night.ride.town, placed, night.clues(), time_in_leg(night.ride, night.now))
}

fn teddys_marks(night: Night) -> List<Mark> {
  (ride, now) = (night.ride, night.now)
  arrow_marks(ride.possible_lanes(night.peeked), turn_at(ride, now), time_in_leg(ride, now))
}

// All that's on the map during a ride.
pub fn ride_marks(night: Night, guess: Guess?, has_help: Bool) -> List<Mark> {
  if has_help { teddys_marks(night) + her_marks(night, guess) } else { her_marks(night, guess) }
}

// For one thing, her crayon car doesn't slow down when the real one does.
pub proof fn marks_give_nothing_away(a: Night, b: Night, guess: Guess?, has_help: Bool) {
  require a.seems_like(b) and (if guess is some(placed) { 0 <= placed.leg <= a.leg() })
  claim identical(ride_marks(a, guess, has_help), ride_marks(b, guess, has_help))

  night_gives_nothing_away(a, b)
}

// Where a car really is, and the way that it came.
pub fn car_marks(ride: Ride, now: Int) -> List<Mark> {
  legs = leg_at(ride, now) + 1
  trail =
    trail_of(ride.route[..legs], ride.clues(List.filled(legs, false)), 0, braked_time(ride, now))
  [:trail(:truth, trail), :car(:truth, pose_at(ride, now))]
}

// All that's on the map once the night is over. There's nothing left to give away, so if her line
// is right, its car has slowed down with the real one.
pub fn ending_marks(night: Night, guess: Guess?) -> List<Mark> {
  (ride, now) = (night.ride, night.now)
  hers = match guess {
    some(placed) if placed.lane == ride.route[placed.leg] => guess_marks(
      ride.town,
      placed,
      night.clues(),
      braked_time(ride, now),
    )
      .map(mark => match mark {
        :car(author, pose) if now == arrival_time(ride) =>
          Mark.car(author, parked_beside(ride, pose))
        else => mark
      })
    else => her_marks(night, guess)
  }

  hers + car_marks(ride, now)
}

// It's on the far side from our house, so that both cars and the house all show.
fn parked_beside(ride: Ride, pose: Pose) -> Pose {
  is_home_on_right = ride.town.streets.get(ride.route[ride.route.size - 1])?.right == :home
  Pose { ..pose, at: pose.at + pose.forward.to_right() * if is_home_on_right { -9.0 } else { 9.0 } }
}

// The real car, and all the others that she couldn't have told from it. A glimpse takes effect
// once the corner is over. If she missed a safe one, the places that it would have left get a ring.
pub fn replay_marks(night: Night, lesson: Lesson, now: Int) -> List<Mark> {
  (turn, time) = (turn_at(night.ride, now), braked_time(night.ride, now))
  var marks =
    arrow_marks(if time < corner_time { lesson.before } else { lesson.kept() }, turn, time)
  if time >= corner_time {
    marks.append(lesson.crossed_out().map(lane => :cross(cruising(lane, :straight, 3000).at)))
  }

  if time >= corner_time and not lesson.did_peek and not lesson.is_our_street() {
    marks.append(lesson.with_peek.map(lane => :ring(kept_right(cruising(lane, turn, time)))))
  }

  if night.settled_at is some(settled_at) and settled_at <= now {
    marks.push(:badge("Z", pose_at(night.ride, settled_at).at))
  }

  marks + car_marks(night.ride, now)
}
