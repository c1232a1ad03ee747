const corner = Square { x: 0, y: 0 }

test "a shaft is one flight of stairs, or else skips a floor" {
  expect Shaft { square: corner, stops: [2, 3] }.is_stair()
  expect not Shaft { square: corner, stops: [1, 3] }.is_stair()
  expect not Shaft { square: corner, stops: [1, 2, 4] }.is_stair()

  refused: List<List<Int>> = [[], [1], [0, 1], [2, 2], [3, 1], [1, 2, 3]]
  for stops in refused { expect not are_valid_stops(stops) }
}

test "an elevator takes up its square on the floors that it skips, and on no others" {
  var shafts = Shafts()
  shafts.add(Shaft { square: corner, stops: [2, 4] })
  shafts.add(Shaft { square: corner, stops: [5, 6] })
  owners = [1, 2, 3, 4, 5, 6, 7].map(floor => shafts.find(corner.on(floor)))
  expect owners == [none, 0, 0, 0, 1, 1, none]
  expect shafts.find(corner.shifted(1, 0).on(3)) is none
  expect [1, 2, 3, 4, 5].filter(floor => shafts.skip(corner.on(floor))) == [3]
  expect shafts.join(corner.on(4), corner.on(2))
  expect not shafts.join(corner.on(4), corner.on(each(1, 3, 5)))
}
