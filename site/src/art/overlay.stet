// Which marks go on the map during a ride. None of them is worked out from where the car really is.
import ../rules/clues { Clue }
import ../rules/grid { Lane, Turn }
import ../rules/guess { Guess }
import ../rules/night { leg_time }
import ../rules/town { Town }
import ./drive { Pose, cruising }
import ./marks { Mark }
import ./point { Point }

// A car that's `time` into this leg, in this lane.
pub fn pose_on(leg: Int, lane: Lane, clues: [Clue], time: Int) -> Pose {
  cruising(lane, if leg == 0 { none } else { clues[leg].turn }, time)
}

// The track of a car from the start of leg `first`, until it's `time` into the line's last leg.
pub fn trail_of(line: [Lane], clues: [Clue], first: Int, time: Int) -> List<Point> {
  var trail = List<Point>()
  for leg in first..line.size {
    end = if leg == line.size - 1 { time } else { leg_time }
    for moment in 0..end by 500 { trail.push(pose_on(leg, line[leg], clues, moment).at) }
  }

  trail + [pose_on(line.size - 1, line[line.size - 1], clues, time).at]
}

// Her line goes as far each way as the streets allow. It has a cross where it leaves them, or else
// a car that's `time` into the latest leg.
pub fn guess_marks(town: Town, guess: Guess, clues: [Clue], time: Int) -> List<Mark> {
  line = guess.line(clues)
  first = (line[..guess.leg].find_last_where(lane => not town.has(lane)) else -1) + 1
  end = first + (line[first..].find_where(lane => not town.has(lane)) else line.size - first)
  trail = if end < line.size {
    trail_of(line[..end + 1], clues, first, 2000)
  } else {
    trail_of(line, clues, first, time)
  }

  var marks: List<Mark> = [:trail(:child, trail)]
  for leg in first..end {
    if leg == guess.leg or clues[leg].glimpse is not none {
      marks.push(:number(leg + 1, cruising(line[leg], :straight, 2700).at))
    }
  }

  if first > 0 { marks.push(:cross(trail[0])) }
  last = line.size - 1
  marks.push(
    if end < line.size {
      :cross(trail[trail.size - 1])
    } else {
      :car(:child, pose_on(last, line[last], clues, time))
    }
  )
  marks
}
