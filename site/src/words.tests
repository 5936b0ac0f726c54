import ./rules/sample { small_ride, street }

test "a glimpse is described from left to right" {
  expect describe(Glimpse { street: street(:steeple, :pines), moon: :behind })
    == "a steeple on the left, pines on the right, orange lamps, moon behind"
  expect describe(Glimpse { street: street(:oaks, :oaks), moon: none })
    == "oaks on both sides, orange lamps"
}

test "nothing gives away our street until it's too late to settle" {
  var night = Night(small_ride())
  night.advance(33_000)
  expect narration(night) == "Street 5. The car goes straight on."
  night.advance(1)
  expect narration(night) == "Gravel under the wheels. This is the driveway!"
}
