// The things that pass overhead, and where they stand. Distances are in meters.
import ./grid { Lane }
import ./ride { Ride }
import ./town { Lamps, Sight, Town }

pub const street_length = 70

pub type Thing = sight(Sight) | lamp(Lamps)

// A thing that stands on a lane's right, `along` from its start and `aside` from its middle line.
pub data Prop { thing: Thing, lane: Lane, along: Int, aside: Int }

// Whether her map shows this thing on that side of that street.
spec fn is_on_map(town: Town, prop: Prop) -> Bool {
  street = town.streets.get(prop.lane) else return false
  0 < prop.along < street_length
    and prop.aside > 0
    and (prop.thing == :sight(street.right) or prop.thing == :lamp(street.lamps))
}

// Trees and poles line a street from end to end, and a landmark stands halfway along it.
table stops_for(sight: Sight) -> List<Int> {
  :sky                        => []
  :oaks or :pines or :poplars => [12, 23, 35, 47, 58]
  :wires                      => [6, 25, 45, 64]
  else                        => [35]
}

table setback_of(sight: Sight) -> Int {
  :oaks or :pines or :poplars => 11
  :wires                      => 6
  :home                       => 13
  else                        => 24
}

fn props_on_right(town: Town, lane: Lane) -> List<Prop> {
  claim every prop in result { prop.lane == lane and is_on_map(town, prop) }
  claim if town.streets.get(lane) is some(street) {
    shows(result, lane, street.right) and is_lit(result, lane, street.lamps)
  }

  claim has_landmarks_halfway(result)

  street = town.streets.get(lane) else return []
  var props = stops_for(street.right).map(along => {
    Prop { thing: :sight(street.right), lane, along, aside: setback_of(street.right) }
  })

  props.push(Prop { thing: :lamp(street.lamps), lane, along: 16, aside: 5 })
  props.push(Prop { thing: :lamp(street.lamps), lane, along: 41, aside: 5 })
  props
}

// Everything that passes overhead on one leg of the ride.
pub fn overhead(ride: Ride, leg: Int) -> List<Prop> {
  require 0 <= leg < ride.route.size
  spec lane = ride.route[leg]

  // It's all on the map, beside the street that the car is really on.
  claim every prop in result {
    is_on_map(ride.town, prop) and lane.shares_street_with(prop.lane)
  }

  // Whatever a glimpse says is there, is there to be seen, on the side that it says.
  claim ride.town.glimpse(lane) is some(glimpse)
    and shows(result, lane, glimpse.street.right)
    and shows(result, lane.reversed(), glimpse.street.left)

  // A glimpse names the color of the lamps, so both sides have some of that color.
  claim ride.town.glimpse(lane) is some(glimpse)
    and is_lit(result, lane, glimpse.street.lamps)
    and is_lit(result, lane.reversed(), glimpse.street.lamps)

  // A landmark stands only halfway along the street, which is where the map has it.
  claim has_landmarks_halfway(result)

  props_on_right(ride.town, ride.route[leg]) + props_on_right(ride.town, ride.route[leg].reversed())
}

spec fn shows(props: [Prop], side: Lane, sight: Sight) -> Bool {
  sight == :sky or any prop in props { prop.lane == side and prop.thing == :sight(sight) }
}

spec fn is_lit(props: [Prop], side: Lane, lamps: Lamps) -> Bool {
  any prop in props { prop.lane == side and prop.thing == :lamp(lamps) }
}

spec fn has_landmarks_halfway(props: [Prop]) -> Bool {
  every prop in props {
    if prop.thing is :sight(sight) and sight.is_landmark { 2 * prop.along == street_length }
  }
}
