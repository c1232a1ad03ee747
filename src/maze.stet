// Judges a building. Only one that passes can become a Maze, and only a Maze can be drawn.
import ./building { Building }
import ./grid { Place }
import ./search { Measure, survey }

// `detours` is how often every solution has to leave the goal's floor and come back.
pub table Grade | detours: Int {
  easy          | 1
  medium        | 2
  hard          | 3
  fiendish      | 4
}

pub type Maze {
  pub readonly building: Building,
  pub readonly grade: Grade,
  pub readonly route: List<Place>,
  pub readonly floor_changes: Int,
}
  claim @building.is_solution(@route)
  claim Measure.floor_changes.of_route(@building, @route) == @floor_changes
  // The stated number of floor changes is the true minimum.
  claim every other: [Place] {
    if @building.is_solution(other) {
      Measure.floor_changes.of_route(@building, other) >= @floor_changes
    }
  }
  // No shortcut avoids a detour that earned the grade.
  claim every other: [Place] {
    if @building.is_solution(other) { Measure.detours.of_route(@building, other) >= @grade.detours }
  }
  // There's no wing, and no square, that can't be reached.
  claim every place: Place {
    if @building.is_walkable(place) { @building.can_reach(place) }
  }
  // No corridor goes through a stair or an elevator.
  claim every place: Place {
    if @building.shafts.stop_at(place) { @building.has_one_door(place) }
  }

// Whatever the grade, and however detours are counted, nobody wins by getting to the goal's floor
// and staying on it.
pub proof fn no_maze_is_flat(maze: Maze, route: List<Place>) {
  require maze.building.is_solution(route)
  claim any i in 1..route.size {
    route[i - 1].floor == maze.building.goal.floor and route[i].floor != maze.building.goal.floor
  }

  a_detour_leaves(maze.building, route)
}

proof fn a_detour_leaves(building: Building, route: [Place]) {
  claim Measure.detours.of_route(building, route) == 0 or any i in 1..route.size {
    route[i - 1].floor == building.goal.floor and route[i].floor != building.goal.floor
  }

  if route.size > 1 { a_detour_leaves(building, route[..route.size - 1]) }
}

pub type Rejection = unsolvable | shortcut | out_of_reach(Place) | not_one_door(Place)

pub fn judge(take building: Building, grade: Grade) -> Maze {
  claim if succeeds {
    identical(result.building, old building) and result.grade == grade
  }

  // A building is only rejected for a fault that it really has.
  claim if fails Rejection.unsolvable { not (old building).can_reach((old building).goal) }
  claim if fails Rejection.shortcut {
    any count in 0..grade.detours {
      Measure.detours.is_achieved(old building, (old building).goal, count)
    }
  }

  claim if fails Rejection.out_of_reach(place) {
    (old building).is_walkable(place) and not (old building).can_reach(place)
  }

  claim if fails Rejection.not_one_door(place) {
    (old building).shafts.stop_at(place) and not (old building).has_one_door(place)
  }

  best = survey(building, :floor_changes)
  floor_changes = best.fewest.get(building.goal) else fail Rejection.unsolvable
  if survey(building, :detours).fewest[building.goal] < grade.detours { fail Rejection.shortcut }

  if first_left_out(building, best.fewest) is some(place) { fail Rejection.out_of_reach(place) }
  if first_faulty_landing(building) is some(place) { fail Rejection.not_one_door(place) }

  route = best.route_to(building.goal)
  if not building.is_solved_by(route) or legs_of(building, route).size != floor_changes + 1 {
    panic("the search's route doesn't bear out its count")
  }

  Maze { building, grade, route, floor_changes }
}

// Returns a place where a person could stand, but that a survey didn't get to.
fn first_left_out(building: Building, fewest: Map<Place, Int>) -> Place? {
  claim if result is some(place) { building.is_walkable(place) and not fewest.has(place) }
  claim if result is none {
    every place: Place {
      if building.is_walkable(place) { fewest.has(place) }
    }
  }

  for floor in 1..building.floors + 1 {
    invariant every place: Place {
      if building.is_walkable(place) and place.floor < floor { fewest.has(place) }
    }

    for square in building.outline.squares {
      place = square.on(floor)
      if not fewest.has(place) and not building.shafts.skip(place) { return place }
    }
  }

  none
}

// Returns a landing that has no door, or more than one.
fn first_faulty_landing(building: Building) -> Place? {
  claim if result is some(place) {
    building.shafts.stop_at(place) and not building.has_one_door(place)
  }

  claim if result is none {
    every place: Place {
      if building.shafts.stop_at(place) { building.has_one_door(place) }
    }
  }

  for shaft in building.shafts.all {
    for floor in shaft.stops {
      landing = shaft.square.on(floor)
      if not building.is_dead_end(landing) { return landing }
    }
  }

  none
}

// The part of a route between one floor change and the next.
pub data Leg { places: List<Place> } where places.size > 0

pub fn Leg.start(self) -> Place { @places[0] }

pub fn Leg.end(self) -> Place { @places[@places.size - 1] }

pub fn Maze.legs(self) -> List<Leg> {
  claim result.size == @floor_changes + 1
  claim end_to_end(result) == @route
  claim every leg in result { leg.is_level() }

  legs_of(@building, @route)
}

fn legs_of(building: Building, route: [Place]) -> List<Leg> {
  require route.size > 0
  claim result.size == Measure.floor_changes.of_route(building, route) + 1
  claim end_to_end(result) == route
  claim every leg in result { leg.is_level() }

  var legs = List<Leg>(), start = 0
  for next in 1..route.size {
    invariant 0 <= start < next and end_to_end(legs) == route[..start]
    invariant every i in start..next { route[i].floor == route[start].floor }

    if route[next].floor != route[start].floor {
      legs.push(Leg { places: route[start..next] })
      start = next
    }
  }

  legs.push(Leg { places: route[start..] })
  legs
}

pub spec fn Leg.is_level(self) -> Bool {
  every place in @places { place.floor == @places[0].floor }
}

pub spec fn end_to_end(legs: [Leg]) -> [Place] {
  last = legs.last() else return []
  end_to_end(legs[..legs.size - 1]) + last.places
}
