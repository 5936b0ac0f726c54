// Which marks go on the map. Those that show during a ride use only her clues.
import ../rules/clues { Clue, possible_lanes }
import ../rules/grid { Lane, Turn }
import ../rules/guess { Guess, Guesses }
import ../rules/lesson { Lesson }
import ../rules/night { Night, arrival_time, leg_at, leg_time, night_gives_nothing_away }
import ../rules/ride { Ride }
import ../rules/town { Town }
import ./drive { Pose, braked_time, corner_time, cruising, pose_at, time_in_leg, turn_at }
import ./marks { Mark }
import ./point { Point }

// In the middle of a corner, a car that's going straight on is at the junction.
const junction_time = corner_time / 2

// A car that's `time` into this leg, in this lane. If she slept through the way in, it begins at
// the junction.
fn pose_on(leg: Int, lane: Lane, clues: [Clue], time: Int) -> Pose {
  if leg > 0 and clues[leg].turn is none {
    return cruising(lane, :straight, max(time, junction_time))
  }

  cruising(lane, clues[leg].turn, time)
}

// The track of a car that drives these lanes from the start of leg `first`, until it's `time` into
// the last of them.
fn trail_of(lanes: [Lane], clues: [Clue], first: Int, time: Int) -> List<Point> {
  var trail = List<Point>()
  for i, lane in lanes {
    end = if i == lanes.size - 1 { time } else { leg_time }
    for moment in 0..end by 500 { trail.push(pose_on(first + i, lane, clues, moment).at) }
  }

  trail + [pose_on(first + lanes.size - 1, lanes[lanes.size - 1], clues, time).at]
}

// A part of her line goes as far each way as the streets allow. It has a cross where it leaves
// them, or else a car. That's `time` into the latest leg, or waits at the corner where she lost
// track.
fn guess_marks(town: Town, guess: Guess, clues: [Clue], time: Int) -> List<Mark> {
  line = guess.line(clues)
  lanes = line.lanes
  from = (lanes[..guess.leg - line.first].find_last_where(lane => not town.has(lane)) else -1) + 1
  to = from + (lanes[from..].find_where(lane => not town.has(lane)) else lanes.size - from)
  car_time = if line.end() < clues.size { leg_time + junction_time } else { time }
  trail = if to < lanes.size {
    trail_of(lanes[from..to + 1], clues, line.first + from, corner_time)
  } else {
    trail_of(lanes[from..], clues, line.first + from, car_time)
  }

  var marks: List<Mark> = [:trail(:child, trail)]
  for i in from..to {
    leg = line.first + i
    if leg == guess.leg or clues[leg].glimpse is not none {
      marks.push(:badge("{leg + 1}", cruising(lanes[i], :straight, 2700).at))
    }
  }

  if from > 0 { marks.push(:cross(trail[0])) }
  marks.push(
    if to < lanes.size {
      :cross(trail[trail.size - 1])
    } else {
      :car(:child, pose_on(line.end() - 1, lanes[lanes.size - 1], clues, car_time))
    }
  )
  marks
}

// Both parts of her line, and any street that joins them. Only the later part has a car.
fn line_marks(town: Town, guesses: Guesses, clues: [Clue], time: Int) -> List<Mark> {
  var marks = guesses.first.map(guess => guess_marks(town, guess, clues, time)) else []
  second = guesses.second else return marks
  marks.retain(mark => mark is not :car(_, _))
  if guesses.joining_street(town, clues) is some(lane) { marks.push(:dashes(lane)) }
  marks + guess_marks(town, second, clues, time)
}

// An arrow for each lane that the car could be in, `time` into the last clue's leg. They keep to
// the right, so that two which are going opposite ways can pass.
fn arrow_marks(town: Town, clues: [Clue], lanes: [Lane], time: Int) -> List<Mark> {
  leg = clues.size - 1
  turn = clues[leg].turn
  poses = if leg == 0 or turn is not none {
    lanes.map(lane => cruising(lane, turn, time))
  } else if time < corner_time {
    spreading(possible_lanes(town, clues[..leg]), lanes, time)
  } else {
    lanes.map(lane => cruising(lane, :straight, time))
  }

  poses.map(pose => :arrow(kept_right(pose)))
}

// At a corner that she slept through, each arrow goes every way that it can. Those that take the
// same street have become one by the end of the corner.
fn spreading(earlier: [Lane], lanes: [Lane], time: Int) -> List<Pose> {
  lanes.flat_map(lane => {
    Turn.all.filter(turn => earlier.has(lane.before(turn))).map(turn => cruising(lane, turn, time))
  })
}

fn kept_right(pose: Pose) -> Pose { Pose { ..pose, at: pose.at + pose.forward.to_right() * 1.5 } }

fn her_marks(night: Night) -> List<Mark> {
  line_marks(night.ride.town, night.guesses, night.clues(), time_in_leg(night.ride, night.now))
}

fn teddys_marks(night: Night) -> List<Mark> {
  lanes = night.ride.possible_lanes(night.peeked)
  arrow_marks(night.ride.town, night.clues(), lanes, time_in_leg(night.ride, night.now))
}

// All that's on the map during a ride.
pub fn ride_marks(night: Night, has_help: Bool) -> List<Mark> {
  if has_help { teddys_marks(night) + her_marks(night) } else { her_marks(night) }
}

// This holds whatever she has guessed. For one thing, her crayon car doesn't slow down when the
// real one does.
pub proof fn marks_give_nothing_away(a: Night, b: Night, has_help: Bool) {
  require a.seems_like(b) and a.guesses == b.guesses
  claim identical(ride_marks(a, has_help), ride_marks(b, has_help))

  night_gives_nothing_away(a, b)
}

// Where a car really is, and the way that it came.
pub fn car_marks(ride: Ride, now: Int) -> List<Mark> {
  legs = leg_at(ride, now) + 1
  turns = List.filled_by(legs, leg => Clue { turn: turn_at(ride, leg * leg_time), glimpse: none })
  trail = trail_of(ride.route[..legs], turns, 0, braked_time(ride, now))
  [:trail(:truth, trail), :car(:truth, pose_at(ride, now))]
}

// All that's on the map once the night is over. There's nothing left to give away, so if the
// latest part of her line is right, its car has slowed down with the real one.
pub fn ending_marks(night: Night) -> List<Mark> {
  (ride, now) = (night.ride, night.now)
  hers = match night.guesses.for_leg(ride, night.leg()) {
    some(placed) if placed.lane == ride.route[placed.leg] => line_marks(
      ride.town,
      night.guesses,
      night.clues(),
      braked_time(ride, now),
    )
      .map(mark => match mark {
        :car(author, pose) if now == arrival_time(ride) =>
          Mark.car(author, parked_beside(ride, pose))
        else => mark
      })
    else => her_marks(night)
  }

  hers + car_marks(ride, now)
}

// It's on the far side from our house, so that both cars and the house all show.
fn parked_beside(ride: Ride, pose: Pose) -> Pose {
  is_home_on_right = ride.town.streets.get(ride.route[ride.route.size - 1])?.right == :home
  Pose { ..pose, at: pose.at + pose.forward.to_right() * if is_home_on_right { -9.0 } else { 9.0 } }
}

// The real car, and all the others that she couldn't have told from it. A glimpse takes effect
// once the corner is over. If she missed a safe one, the places that it would have left get a ring.
pub fn replay_marks(night: Night, lesson: Lesson, now: Int) -> List<Mark> {
  (turn, time) = (turn_at(night.ride, now), braked_time(night.ride, now))
  lanes = if time < corner_time { lesson.before } else { lesson.kept() }
  clues = night.ride.clues(night.peeks_before(leg_at(night.ride, now) + 1))
  var marks = arrow_marks(night.ride.town, clues, lanes, time)
  if time >= corner_time {
    marks.append(lesson.crossed_out().map(lane => :cross(cruising(lane, :straight, 3000).at)))
  }

  if time >= corner_time and lesson.offers_peek() {
    marks.append(lesson.with_peek.map(lane => :ring(kept_right(cruising(lane, turn, time)))))
  }

  if night.settled_at is some(settled_at) and settled_at <= now {
    marks.push(:badge("Z", pose_at(night.ride, settled_at).at))
  }

  marks + car_marks(night.ride, now)
}
