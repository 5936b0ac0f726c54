const church_street = Street { left: :steeple, right: :pines, lamps: :orange }

test "a steeple on the left going north is on the right going south" {
  var town = Town(false)
  town.lay(Lane(0, 1, :north), church_street)
  expect town.glimpse(Lane(0, 1, :north)) == Glimpse { street: church_street, moon: :right }
  expect town.glimpse(Lane(0, 0, :south))
    == Glimpse { street: Street { left: :pines, right: :steeple, lamps: :orange }, moon: :left }
  expect town.glimpse(Lane(0, 0, :east)) is none
}

test "clouds hide the moon" {
  var town = Town(true)
  town.lay(Lane(0, 0, :east), church_street)
  expect town.glimpse(Lane(0, 0, :east)) == Glimpse { street: church_street, moon: none }
}

test "the moon's bearing agrees with where the map puts it" {
  expect moon_bearing(moon_heading) == :ahead
  expect moon_bearing(moon_heading.turned(:left)) == :right
  expect moon_bearing(moon_heading.turned(:right)) == :left
  expect moon_bearing(moon_heading.opposite()) == :behind
}
