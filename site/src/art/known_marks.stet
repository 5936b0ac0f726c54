// The marks that show what she knows: her crayon line and Teddy's arrows. They use only her clues,
// and mustn't give the route away. Those that draw it are in true_marks.stet.
import ../rules/clues { Clue, possible_lanes }
import ../rules/grid { Lane, Turn }
import ../rules/guess { Guess, Guesses }
import ../rules/night { Night, leg_time, night_gives_nothing_away }
import ../rules/town { Town }
import ./drive { Pose, corner_time, cruising, time_in_leg, trail_of }
import ./marks { Mark }

// In the middle of a corner, a car that's going straight on is at the junction.
const junction_time = corner_time / 2

// What she knows of the corner that began a leg.
type Corner = no_corner | felt(Turn) | slept_through

// A clue has no turn on the first street, which had no corner, or where she missed one in her nap.
fn corner_into(leg: Int, clues: [Clue]) -> Corner {
  if clues[leg].turn is some(turn) { return :felt(turn) }
  if leg == 0 { :no_corner } else { :slept_through }
}

// A car that's `time` into a leg, in this lane. If she slept through the way in, it begins at the
// junction.
fn pose_on(lane: Lane, corner: Corner, time: Int) -> Pose {
  match corner {
    :no_corner => cruising(lane, none, time)
    :felt(turn) => cruising(lane, turn, time)
    :slept_through => cruising(lane, :straight, max(time, junction_time))
  }
}

// A part of her line goes as far each way as the streets allow. It has a cross where it leaves
// them, or else a car. That's `time` into the latest leg, or waits at the corner where she lost
// track.
fn guess_marks(town: Town, guess: Guess, clues: [Clue], time: Int) -> List<Mark> {
  line = guess.line(clues)
  lanes = line.lanes
  from = (lanes[..guess.leg - line.first].find_last_where(lane => not town.has(lane)) else -1) + 1
  to = from + (lanes[from..].find_where(lane => not town.has(lane)) else lanes.size - from)
  car_time = if line.end() < clues.size { leg_time + junction_time } else { time }
  (last, last_time) = if to < lanes.size { (to, corner_time) } else { (to - 1, car_time) }
  corners = List.filled_by(lanes.size, i => corner_into(line.first + i, clues))
  trail = trail_of(from, last, last_time, (i, moment) => pose_on(lanes[i], corners[i], moment))

  var marks: List<Mark> = [:trail(:child, trail)]
  for i in from..to {
    leg = line.first + i
    if leg == guess.leg or clues[leg].glimpse is not none {
      marks.push(:badge("{leg + 1}", cruising(lanes[i], :straight, 2700).at))
    }
  }

  if from > 0 { marks.push(:cross(trail[0])) }
  marks.push(
    if to < lanes.size {
      :cross(trail[trail.size - 1])
    } else {
      :car(:child, pose_on(lanes[last], corners[last], car_time))
    }
  )
  marks
}

// Both parts of her line, and any street that joins them. Only the later part has a car.
pub fn line_marks(town: Town, guesses: Guesses, clues: [Clue], time: Int) -> List<Mark> {
  var marks = guesses.first.map(guess => guess_marks(town, guess, clues, time)) else []
  second = guesses.second else return marks
  marks.retain(mark => mark is not :car(_, _))
  if guesses.joining_street(town, clues) is some(lane) { marks.push(:dashes(lane)) }
  marks + guess_marks(town, second, clues, time)
}

// An arrow for each lane that the car could be in, `time` into the last clue's leg. They keep to
// the right, so that two which are going opposite ways can pass.
pub fn arrow_marks(town: Town, clues: [Clue], lanes: [Lane], time: Int) -> List<Mark> {
  leg = clues.size - 1
  corner = corner_into(leg, clues)
  poses = if corner == :slept_through and time < corner_time {
    spreading(possible_lanes(town, clues[..leg]), lanes, time)
  } else {
    lanes.map(lane => pose_on(lane, corner, time))
  }

  poses.map(pose => :arrow(kept_right(pose)))
}

// At a corner that she slept through, each arrow goes every way that it can. Those that take the
// same street have become one by the end of the corner.
fn spreading(earlier: [Lane], lanes: [Lane], time: Int) -> List<Pose> {
  lanes.flat_map(lane => {
    Turn.all.filter(turn => earlier.has(lane.before(turn))).map(turn => cruising(lane, turn, time))
  })
}

pub fn kept_right(pose: Pose) -> Pose {
  Pose { ..pose, at: pose.at + pose.forward.to_right() * 1.5 }
}

pub fn her_marks(night: Night) -> List<Mark> {
  line_marks(night.ride.town, night.guesses, night.clues(), time_in_leg(night.ride, night.now))
}

fn teddys_marks(night: Night) -> List<Mark> {
  lanes = night.ride.possible_lanes(night.peeked)
  arrow_marks(night.ride.town, night.clues(), lanes, time_in_leg(night.ride, night.now))
}

// All that's on the map during a ride.
pub fn ride_marks(night: Night, has_help: Bool) -> List<Mark> {
  if has_help { teddys_marks(night) + her_marks(night) } else { her_marks(night) }
}

// This holds whatever she has guessed. For one thing, her crayon car doesn't slow down when the
// real one does.
pub proof fn marks_give_nothing_away(a: Night, b: Night, has_help: Bool) {
  require a.seems_like(b) and a.guesses == b.guesses
  claim identical(ride_marks(a, has_help), ride_marks(b, has_help))

  night_gives_nothing_away(a, b)
}
