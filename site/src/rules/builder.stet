// Invents a town.
import random { Rng }
import ./grid { Junction, Lane }
import ./level { Level }
import ./town { Lamps, Sight, Street, Town }

// Open sky is listed several times, which keeps the map readable and makes streets look alike.
const common_sights: List<Sight> = [:sky, :sky, :sky, :oaks, :pines, :poplars, :wires]

pub fn build_town(level: Level, edit rng: Rng) -> Town {
  var lanes = with_gaps(level, grid_lanes(level), edit rng)
  rng.shuffle(edit lanes)
  landmarks = [Sight.home] + choose_landmarks(level, edit rng)

  var town = Town(level.is_cloudy)
  for index, lane in lanes {
    left = landmarks.get(index) else common_sight(edit rng)
    lamps = if rng.chance(0.5) { Lamps.orange } else { Lamps.blue }
    street = Street { left, right: common_sight(edit rng), lamps }
    town.lay(lane, if rng.chance(0.5) { street } else { street.mirrored() })
  }

  town
}

fn common_sight(edit rng: Rng) -> Sight { common_sights[rng.below(common_sights.size)] }

// Landmarks come in pairs, so that seeing one doesn't always settle things.
fn choose_landmarks(level: Level, edit rng: Rng) -> List<Sight> {
  var kinds = Sight.all.filter(it => it.is_landmark and it != :home)
  rng.shuffle(edit kinds)
  List.filled_by(level.landmarks, index => kinds[index / 2])
}

// One lane of each street in a full grid.
fn grid_lanes(level: Level) -> List<Lane> {
  var lanes = List<Lane>()
  for y in 0..level.rows {
    for x in 0..level.columns {
      if x + 1 < level.columns { lanes.push(Lane(x, y, :east)) }
      if y + 1 < level.rows { lanes.push(Lane(x, y, :south)) }
    }
  }

  lanes
}

// Leaves out a few streets, so that the turns mean something. The gaps don't touch each other or
// break the ring road, so there are no dead ends, and no part of town is cut off.
fn with_gaps(level: Level, lanes: [Lane], edit rng: Rng) -> List<Lane> {
  inner = lanes.filter(lane => not is_on_ring_road(level, lane))
  var gaps = List<Lane>(), touched = Set<Junction>()
  for lane in rng.sample(inner, inner.size / 4) {
    if touched.has(lane.from) or touched.has(lane.to()) { continue }
    gaps.push(lane)
    touched.add(lane.from)
    touched.add(lane.to())
  }

  lanes.filter(lane => not gaps.has(lane))
}

fn is_on_ring_road(level: Level, lane: Lane) -> Bool {
  if lane.heading == :east {
    lane.from.y == 0 or lane.from.y == level.rows - 1
  } else {
    lane.from.x == 0 or lane.from.x == level.columns - 1
  }
}
