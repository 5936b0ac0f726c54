import ../rules/grid { Heading, Lane }
import ../rules/sample { street }
import ../rules/town { Bearing, Town }

test "the moon is drawn where a glimpse says that it is" (heading: Heading) {
  var town = Town(false)
  town.lay(Lane(0, 0, heading), street(:sky, :sky))
  pose = Pose { at: Point(0, 0), forward: direction_of(heading) }
  offset = moon_in_picture(pose) - project(Spot(0, 0, 1))
  drawn: Bearing = if offset.x.abs() > offset.y.abs() {
    if offset.x < 0.0 { :left } else { :right }
  } else if offset.y < 0.0 {
    :behind
  } else {
    :ahead
  }

  expect town.glimpse(Lane(0, 0, heading))?.moon == drawn
}
