import ./samples { at, one_detour, one_detour_route }

test "a solution runs from the entrance to the goal, with no place left out" {
  var route = one_detour_route()
  expect one_detour().is_solved_by(route)
  _ = route.remove(each(0..8))
  expect not one_detour().is_solved_by(route)
  expect not one_detour().is_solved_by([])
}

test "a route can't go through a wall" {
  expect not one_detour().is_solved_by([at(1, 0), at(1, 1), at(3, 1), at(3, 2), at(3, 3), at(3, 4)])
}

test "a route can't leave an elevator on a floor that it skips" {
  var route = one_detour_route()
  route.insert(2, at(2, 1))
  expect not one_detour().is_solved_by(route)
  expect not one_detour().moves(at(1, 1)).has(at(2, 1))
}

test "a passage can be walked both ways" {
  expect one_detour().is_open(at(2, 2), at(2, 3)) and one_detour().is_open(at(2, 3), at(2, 2))
}

test "a dead end has one door, and not none or two" {
  ends = [at(2, 0), at(2, 2), at(2, 5), at(2, 6)].map(place => one_detour().is_dead_end(place))
  expect ends == [false, true, false, true]
}
