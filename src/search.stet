// Finds the fewest floor changes, or the fewest detours, with which each place can be reached.
import ./building { Building, Walk }
import ./grid { Place }

// A detour is counted as it leaves the goal's floor, since a solution then has to come back.
pub type Measure = floor_changes | detours

pub spec fn Measure.of_move(self, building: Building, from: Place, to: Place) -> Int {
  match self {
    :floor_changes => if from.floor != to.floor { 1 } else { 0 }
    :detours => if from.floor == building.goal.floor and to.floor != building.goal.floor {
      1
    } else {
      0
    }
  }
}

pub spec fn Measure.of_route(self, building: Building, route: [Place]) -> Int {
  if route.size < 2 { return 0 }
  last = route.size - 1
  @of_route(building, route[..last]) + @of_move(building, route[last - 1], route[last])
}

// Whether some route gets to this place with just this count.
pub spec fn Measure.is_achieved(self, building: Building, place: Place, count: Int) -> Bool {
  any walk: Walk {
    building.leads_to(walk.places, place) and @of_route(building, walk.places) == count
  }
}

// Both maps leave out the places that can't be reached, and `came_from` the entrance too.
pub data Survey { fewest: Map<Place, Int>, came_from: Map<Place, Place> }

pub fn survey(building: Building, measure: Measure) -> Survey {
  // No route does better than the survey says.
  claim every route: [Place] {
    if building.is_route(route) {
      is_within(result.fewest, route[route.size - 1], measure.of_route(building, route))
    }
  }

  // And some route does just as well.
  claim every place, count in result.fewest { measure.is_achieved(building, place, count) }
  claim every place: Place { result.fewest.has(place) == building.can_reach(place) }

  var fewest = Map<Place, Int>(), came_from = Map<Place, Place>(), waiting = Deque<Place>()
  fewest[building.entrance] = 0
  waiting.push_back(building.entrance)
  proof the_entrance_is_free(building, measure)
  while waiting.pop_front() is some(from) {
    invariant every place, count in fewest { measure.is_achieved(building, place, count) }
    invariant is_within(fewest, building.entrance, 0)
    invariant every place, count in fewest {
      waiting.items().has(place) or is_spread(building, measure, fewest, place, count)
    }

    so_far = fewest[from]
    moves = building.moves(from)
    for done, to in moves {
      invariant every place, count in fewest { measure.is_achieved(building, place, count) }
      invariant is_within(fewest, building.entrance, 0) and fewest.get(from) == so_far
      invariant every place, count in fewest {
        place == from
          or waiting.items().has(place)
          or is_spread(building, measure, fewest, place, count)
      }

      invariant every tried in moves[..done] {
        is_within(fewest, tried, so_far + measure.of_move(building, from, tried))
      }

      is_counted =
        to.floor != from.floor and (measure is :floor_changes or from.floor == building.goal.floor)
      count = if is_counted { so_far + 1 } else { so_far }
      if fewest.get(to) is some(known) and known <= count { continue }
      proof a_move_extends_a_route(building, measure, from, so_far, to)
      fewest[to] = count
      came_from[to] = from

      // Free moves go first, so that places are taken in order of their counts.
      if is_counted { waiting.push_back(to) } else { waiting.push_front(to) }
    }
  }

  prove every route: [Place] {
    if building.is_route(route) {
      is_within(fewest, route[route.size - 1], measure.of_route(building, route))
    }
  } by {
    no_route_does_better(building, measure, fewest, route)
  }

  prove every walk: Walk {
    if building.is_route(walk.places) { fewest.has(walk.places[walk.places.size - 1]) }
  } by {
    no_route_does_better(building, measure, fewest, walk.places)
  }

  Survey { fewest, came_from }
}

pub fn Survey.route_to(self, end: Place) -> List<Place> {
  var route: List<Place> = [end]
  while @came_from.get(route[route.size - 1]) is some(previous) { route.push(previous) }
  route.reversed()
}

pub spec fn is_within(fewest: Map<Place, Int>, place: Place, limit: Int) -> Bool {
  fewest.get(place) is some(count) and count <= limit
}

// Whether no move from this place would lower a count.
spec fn is_spread(
  building: Building,
  measure: Measure,
  fewest: Map<Place, Int>,
  from: Place,
  count: Int,
) -> Bool {
  every to: Place {
    if building.is_move(from, to) {
      is_within(fewest, to, count + measure.of_move(building, from, to))
    }
  }
}

proof fn no_route_does_better(
  building: Building,
  measure: Measure,
  fewest: Map<Place, Int>,
  route: [Place],
) {
  require is_within(fewest, building.entrance, 0)
  require every place, count in fewest { is_spread(building, measure, fewest, place, count) }
  claim if building.is_route(route) {
    is_within(fewest, route[route.size - 1], measure.of_route(building, route))
  }

  if route.size > 1 {
    no_route_does_better(building, measure, fewest, route[..route.size - 1])
  }
}

proof fn the_entrance_is_free(building: Building, measure: Measure) {
  claim measure.is_achieved(building, building.entrance, 0)

  a_walk_achieves_its_count(
    building,
    measure,
    Walk { places: [building.entrance] },
    building.entrance,
  )
}

proof fn a_move_extends_a_route(
  building: Building,
  measure: Measure,
  from: Place,
  count: Int,
  to: Place,
) {
  require measure.is_achieved(building, from, count), building.is_move(from, to)
  claim measure.is_achieved(building, to, count + measure.of_move(building, from, to))

  prove every walk: Walk {
    if building.leads_to(walk.places, from) and measure.of_route(building, walk.places) == count {
      measure.is_achieved(building, to, count + measure.of_move(building, from, to))
    }
  } by {
    spec longer = walk.places + [to]
    prove longer[..walk.places.size] == walk.places
    prove building.leads_to(longer, to)
    a_walk_achieves_its_count(building, measure, Walk { places: longer }, to)
  }
}

proof fn a_walk_achieves_its_count(building: Building, measure: Measure, walk: Walk, end: Place) {
  require building.leads_to(walk.places, end)
  claim measure.is_achieved(building, end, measure.of_route(building, walk.places))
}
