// Where the town goes on her sheet of paper.
import ../rules/grid { Heading, Junction, Lane }
import ../rules/scenery { street_length }
import ../rules/town { Town }
import ./point { Point }

// `origin` is where the northwest junction is, and `block` is the length of a street.
pub data Sheet { origin: Point, block: F64 }

// The town is a little left of the middle, to leave room for the moon.
pub fn Sheet.new(town: Town) -> Sheet {
  lanes = town.streets.keys()
  across = F64(lanes.map(lane => lane.from.x).max() else 1)
  down = F64(lanes.map(lane => lane.from.y).max() else 1)
  block = min(188.0, min(595.0 / across, 470.0 / down))
  Sheet { origin: Point(372, 302) - Point(across, down) * (block / 2.0), block }
}

pub fn direction_of(heading: Heading) -> Point { Point(F64(heading.dx), F64(heading.dy)) }

pub fn Sheet.junction(self, junction: Junction) -> Point {
  @origin + Point(F64(junction.x), F64(junction.y)) * @block
}

// The point that's this share of the way along a lane.
pub fn Sheet.along(self, lane: Lane, share: F64) -> Point {
  @junction(lane.from) + direction_of(lane.heading) * (@block * share)
}

pub fn Sheet.icon_size(self) -> F64 { min(@block * 0.3, 56.0) }

// The middle of the picture of whatever is on this lane's right.
pub fn Sheet.beside(self, lane: Lane) -> Point {
  @along(lane, 0.5) + direction_of(lane.heading).to_right() * (9.0 + @icon_size() / 2.0)
}

// Where a place in town is, if it's given in meters.
pub fn Sheet.place(self, meters: Point) -> Point {
  @origin + meters * (@block / F64(street_length))
}

// The lane of the nearest street that leads toward the nearer of that street's ends.
pub fn Sheet.lane_near(self, town: Town, point: Point) -> Lane? {
  town.streets.keys().min_by(lane => (@along(lane, 0.51) - point).length())
}
