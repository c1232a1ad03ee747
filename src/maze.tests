import ./samples { at, one_detour, one_detour_route, shaft, sound, with_shaft }

// The sample, with stairs down to the two wings that it leaves out.
fn all_linked() -> Building {
  with_shaft(with_shaft(one_detour(), shaft(0, [2, 3])), shaft(5, [2, 3]))
}

test "a sound building is accepted, with its best route cut into legs" {
  maze = judge(sound(), :easy)
  expect maze.floor_changes == 3
  expect maze.route.map(place => place.square.x) == [1, 2, 3, 3, 4, 5, 6, 6, 5, 4, 4, 5, 6]
  expect maze.legs().map(leg => (leg.start(), leg.end()))
    == [(at(1, 1), at(1, 3)), (at(3, 3), at(3, 6)), (at(2, 6), at(2, 4)), (at(1, 4), at(1, 6))]
}

test "a building doesn't get a grade that it hasn't earned" {
  expect judge(sound(), each(Grade.medium, Grade.hard, Grade.fiendish)) fails :shortcut
}

test "an elevator straight to the goal's wing is a shortcut" {
  expect judge(with_shaft(all_linked(), shaft(6, [1, 3])), :easy) fails :shortcut
}

test "a way around the detour is a shortcut even if it takes more floor changes" {
  // The best route still takes elevator A and three floor changes. The new one takes four.
  var building = Building { ..one_detour(), floors: 6 }
  for added in [shaft(6, [1, 6]), shaft(1, [5, 6]), shaft(2, [4, 5])] {
    building = with_shaft(building, added)
  }

  var passages = building.passages
  for (floor, west, east) in [(6, 1, 6), (5, 1, 2), (4, 2, 5)] {
    for x in west..east { passages.add((at(floor, x), at(floor, x + 1))) }
  }

  building = with_shaft(Building { ..building, passages }, shaft(5, [3, 4]))

  expect survey(building, :floor_changes).route_to(building.goal) == one_detour_route()
  expect judge(building, :easy) fails :shortcut
}

test "a building is rejected if its goal, or any wing, can't be reached" {
  expect judge(Building { ..one_detour(), goal: at(2, 5) }, :easy) fails :unsolvable
  expect judge(one_detour(), :easy) fails :out_of_reach(Place { floor: 2, .. })
}

test "a building is rejected if a corridor goes through a landing" {
  expect judge(all_linked(), :easy) fails :not_one_door(Place { floor: 1, .. })
}
