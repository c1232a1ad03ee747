// A slow solver, written from the spec, that tries every way through a building.
import ./grid { Place }

// Each link is a step or a ride, in either direction.
pub data Model { links: List<(Place, Place)>, entrance: Place, goal: Place }

fn Model.exits(self) -> Map<Place, Set<Place>> {
  var exits = Map<Place, Set<Place>>()
  for (a, b) in @links {
    exits.get_or_insert(a, Set()).add(b)
    exits.get_or_insert(b, Set()).add(a)
  }

  exits
}

// Tries every way to go on with a walk that never comes to a place twice.
fn extend(
  exits: Map<Place, Set<Place>>,
  edit walk: List<Place>,
  goal: Place,
  edit found: Findings,
) {
  here = walk[walk.size - 1]
  found.reached.add(here)
  if here == goal { found.solutions.push(walk) }
  for next in exits[here] {
    if walk.has(next) { continue }
    walk.push(next)
    extend(exits, edit walk, goal, edit found)
    _ = walk.pop()
  }
}

pub data Findings { solutions: List<List<Place>> = [], reached: Set<Place> = Set() }

pub fn Model.explore(self) -> Findings {
  var found = Findings {}, walk: List<Place> = [@entrance]
  extend(@exits(), edit walk, @goal, edit found)
  found
}

pub fn floors_visited(route: [Place]) -> List<Int> {
  var floors = route.map(place => place.floor)
  floors.dedup()
  floors
}

pub fn Findings.fewest_floor_changes(self) -> Int? {
  @solutions.map(route => floors_visited(route).size - 1).min()
}

pub fn Findings.best_routes(self) -> List<List<Place>> {
  fewest = @fewest_floor_changes()
  @solutions.filter(route => floors_visited(route).size - 1 == fewest)
}

// How often a route comes back to the floor that it ends on.
pub fn comebacks(route: [Place]) -> Int {
  floors_visited(route).count(floor => floor == route[route.size - 1].floor) - 1
}

pub fn Findings.fewest_comebacks(self) -> Int? { @solutions.map(route => comebacks(route)).min() }
