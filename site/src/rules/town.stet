// A town, and what can be seen from its streets. The map and the car's windows both draw from this.
import ./grid { Heading, Lane }

// What stands along one side of a street.
pub table Sight | label: Str      | is_landmark: Bool {
  sky           | "open sky"      | false
  oaks          | "oaks"          | false
  pines         | "pines"         | false
  poplars       | "poplars"       | false
  wires         | "wires"         | false
  steeple       | "a steeple"     | true
  water_tower   | "a water tower" | true
  clock_tower   | "a clock tower" | true
  windmill      | "a windmill"    | true
  mast          | "a radio mast"  | true
  home          | "our house"     | true
}

pub type Lamps = orange | blue

// A street as it looks to someone who is driving along it.
pub data Street { left: Sight, right: Sight, lamps: Lamps }

pub fn Street.mirrored(self) -> Street { Street { left: @right, right: @left, lamps: @lamps } }

pub fn Street.has_home(self) -> Bool { @left == :home or @right == :home }

pub fn Street.has_landmark(self) -> Bool { @left.is_landmark or @right.is_landmark }

// The moon hangs in the east all evening, so where it is in the car's windows gives the heading.
pub const moon_heading = Heading.east

pub type Bearing = ahead | right | behind | left

table moon_bearing(heading: Heading) -> Bearing {
  :north => :right
  :east  => :ahead
  :south => :left
  :west  => :behind
}

// All that one peek shows. There's no moon on a cloudy night.
pub data Glimpse { street: Street, moon: Bearing? }

pub type Town { pub readonly streets: Map<Lane, Street>, pub readonly is_cloudy: Bool }
  // Things stay where they are: what's on the left going one way is on the right going back.
  claim every lane, street in @streets { @streets.get(lane.reversed()) == street.mirrored() }

pub fn Town.new(is_cloudy: Bool) -> Town { Town { streets: Map(), is_cloudy } }

// Builds a street, or rebuilds one, so that it looks like this from the lane.
pub fn Town.lay(edit self, lane: Lane, street: Street) {
  claim @streets.get(lane) == street and @is_cloudy == old @is_cloudy
  claim every other: Lane {
    lane.shares_street_with(other) or @streets.get(other) == old @streets.get(other)
  }

  @streets[lane] = street
  @streets[lane.reversed()] = street.mirrored()
}

pub fn Town.has(self, lane: Lane) -> Bool { @streets.has(lane) }

pub fn Town.is_home(self, lane: Lane) -> Bool { @streets.get(lane)?.has_home() else false }

// What a peek from this lane shows, or none if the town has no street there.
pub fn Town.glimpse(self, lane: Lane) -> Glimpse? {
  claim result?.street == @streets.get(lane)

  // On a clear night, looking the way that it gives for the moon is looking east.
  claim if result is some(glimpse) {
    match glimpse.moon {
      none => @is_cloudy
      some(bearing) => not @is_cloudy and looking(bearing, lane.heading) == :east
    }
  }

  street = try @streets.get(lane)
  Glimpse { street, moon: if @is_cloudy { none } else { moon_bearing(lane.heading) } }
}

spec fn looking(bearing: Bearing, heading: Heading) -> Heading {
  match bearing {
    :ahead => heading
    :right => heading.turned(:right)
    :behind => heading.opposite()
    :left => heading.turned(:left)
  }
}
