import ../rules/level { Level }
import ../rules/planner { plan_ride }
import ../rules/sample { small_town }

test "what's on a lane's right is drawn on its right" {
  sheet = Sheet(small_town())
  (east, north) = (Lane(0, 1, :east), Lane(0, 1, :north))
  expect sheet.beside(east).y > sheet.along(east, 0.5).y
  expect sheet.beside(north).x > sheet.along(north, 0.5).x
}

test "night 1, town 2 is where it was measured by hand, with streets 188 units long" {
  expect Sheet(plan_ride(:grandma, 2).town) == Sheet { origin: Point(90, 114), block: 188 }
}

test "every town fits on the paper, clear of the moon" {
  town = plan_ride(each(Level.all), 1).town
  sheet = Sheet(town)
  margin = sheet.icon_size() / 2.0
  for lane, _ in town.streets {
    expect margin <= sheet.beside(lane).x <= 745.0 - margin
    expect margin <= sheet.beside(lane).y <= 600.0 - margin
  }
}

test "a tap on a street, or on what stands beside it, picks that street" {
  town = plan_ride(each(Level.all), 1).town
  sheet = Sheet(town)
  for lane, _ in town.streets {
    expect sheet.lane_near(town, sheet.along(lane, 0.9)) == lane
    expect sheet.lane_near(town, sheet.beside(lane))?.shares_street_with(lane) == true
  }
}
