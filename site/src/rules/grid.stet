// The grid that every town is laid out on. As on the map, x grows to the east and y to the south.

pub table Heading | dx: Int | dy: Int {
  north           | 0       | -1
  east            | 1       | 0
  south           | 0       | 1
  west            | -1      | 0
}

pub type Turn = left | straight | right

pub table Heading.clockwise(self) -> Heading {
  :north => :east
  :east  => :south
  :south => :west
  :west  => :north
}

pub fn Heading.opposite(self) -> Heading { @clockwise().clockwise() }

pub fn Heading.turned(self, turn: Turn) -> Heading {
  // On the map, left is a quarter turn counterclockwise, and right is one clockwise.
  claim (result.dx, result.dy) == match turn {
    :left => (@dy, -@dx)
    :straight => (@dx, @dy)
    :right => (-@dy, @dx)
  }

  match turn {
    :left => @opposite().clockwise()
    :straight => self
    :right => @clockwise()
  }
}

// The grid wraps round, far beyond the edge of any town, so that a turn always leads somewhere.
pub data Junction { x: i8, y: i8 }

pub fn Junction.next(self, heading: Heading) -> Junction {
  Junction { x: @x +% i8(heading.dx), y: @y +% i8(heading.dy) }
}

// One direction of a street, which runs from one junction to the next.
pub data Lane { from: Junction, heading: Heading }

pub fn Lane.new(x: i8, y: i8, heading: Heading) -> Lane {
  Lane { from: Junction { x, y }, heading }
}

pub fn Lane.to(self) -> Junction { @from.next(@heading) }

// The same street, driven the other way.
pub fn Lane.reversed(self) -> Lane {
  claim result.from == @to() and result.to() == @from

  Lane { from: @to(), heading: @heading.opposite() }
}

pub fn Lane.shares_street_with(self, other: Lane) -> Bool { self == other or @reversed() == other }

// The lane that a car is in after it takes this turn at the end of this one.
pub fn Lane.after(self, turn: Turn) -> Lane { Lane { from: @to(), heading: @heading.turned(turn) } }

// The lane that a car was in, if it took this turn to get into this one.
pub fn Lane.before(self, turn: Turn) -> Lane {
  claim result.after(turn) == self

  back = @heading.opposite()
  way_back = match turn {
    :left => back.turned(:right)
    :straight => back
    :right => back.turned(:left)
  }

  Lane { from: @from, heading: way_back }.reversed()
}
