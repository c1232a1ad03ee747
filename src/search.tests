import ./samples { at, one_detour, one_detour_route, shaft, with_shaft }

test "a ride is one floor change, however far it goes" {
  found = survey(one_detour(), :floor_changes)
  expect [at(1, 6), at(3, 0), at(2, 3), at(3, 4)].map(place => found.fewest[place]) == [0, 1, 2, 3]
  expect found.route_to(at(3, 4)) == one_detour_route()
}

test "only leaving the goal's floor is a detour" {
  found = survey(one_detour(), :detours)
  expect [at(1, 6), at(3, 0), at(2, 3), at(3, 4)].map(place => found.fewest[place]) == [0, 0, 1, 1]
}

test "a wing with no shaft isn't reached, and nor is a floor that an elevator skips" {
  expect not survey(one_detour(), each(Measure.all)).fewest.has(each(at(2, 5), at(2, 1)))
  expect one_detour().moves(at(2, 1)).is_empty()
}

test "a longer walk wins if it has fewer floor changes" {
  found = survey(with_shaft(one_detour(), shaft(6, [1, 3])), :floor_changes)
  expect found.fewest[at(3, 4)] == 1
  expect found.route_to(at(3, 4)).size > one_detour_route().size
}
