import ./sample { small_ride }

test "the last leg passes our house on its left, under orange lamps, and nothing else" {
  props = overhead(small_ride(), 4)
  expect props.filter(it => it.thing is :sight(_))
    == [Prop { thing: :sight(:home), lane: Lane(0, 1, :east), along: 35, aside: 13 }]
  expect props.count(it => it.thing == :lamp(:orange)) == 4 and props.size == 5
}
