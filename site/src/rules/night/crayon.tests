import ../sample { sleepy_night }

test "drawing or rubbing out one part leaves the other as it was" {
  var night = sleepy_night(36_000)
  night.draw(1, Lane(0, 2, :east))
  night.draw(5, Lane(0, 0, :east))
  drawn = List.filled_by(6, leg => night.drawn_lane(leg))
  expect drawn == List.filled_by(6, leg => if leg == 3 { none } else { night.ride.route[leg] })

  rubbed = each(0, 4)
  night.draw(rubbed, none)
  expect night.drawn_lane(rubbed) is none and night.drawn_lane(4 - rubbed) == drawn[4 - rubbed]
}

fn legs_to_place(now: u32) -> List<Int> {
  night = sleepy_night(now)
  List.filled_by(9, leg => leg).filter(leg => night.can_place(leg))
}

test legs_to_place {
  20_000 => [0, 1, 2]
  29_999 => [0, 1, 2]
  30_000 => [0, 1, 2, 4]
}
