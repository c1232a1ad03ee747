// A finished building, and the rules for moving through it. A route lists each place that it
// visits.
import ./grid { Place }
import ./outline { Outline }
import ./shafts { Shafts, a_shaft_passes_its_stops }

// Every passage and shaft is indoors, and no passage leads into an elevator on a floor that it
// skips. The entrance is in the south wall of floor 1, and neither it nor the goal is in a shaft.
pub data Building {
  outline: Outline,
  floors: Int,
  shafts: Shafts,
  passages: Set<(Place, Place)>,  // Gaps in the walls, each listed in just one direction.
  entrance: Place,
  goal: Place,
}
  where every passage in passages {
    [passage.0, passage.1].all(end => is_indoors(end, outline, floors) and not shafts.skip(end))
  },
    every shaft in shafts.all { is_indoors(shaft.square.on(shaft.top()), outline, floors) },
    [entrance, goal].all(end => is_indoors(end, outline, floors) and shafts.find(end) is none),
    entrance.floor == 1 and entrance.square.y == outline.depth - 1

fn is_indoors(place: Place, outline: Outline, floors: Int) -> Bool {
  1 <= place.floor <= floors and outline.squares.has(place.square)
}

// Whether a person could stand here: it's on one of the plans, and no elevator goes past it.
pub spec fn Building.is_walkable(self, place: Place) -> Bool {
  1 <= place.floor <= @floors
    and @outline.squares.has(place.square)
    and every shaft in @shafts.all {
      if shaft.passes(place) { shaft.stops_at(place) }
    }
}

pub spec fn Building.has_form(self, outline: Outline, floors: Int) -> Bool {
  identical(@outline, outline) and @floors == floors
}

pub spec fn Building.is_step(self, from: Place, to: Place) -> Bool {
  from.floor == to.floor
    and (from.square.x - to.square.x).abs() + (from.square.y - to.square.y).abs() == 1
    and (@passages.has((from, to)) or @passages.has((to, from)))
}

// A flight of stairs counts as a ride too.
pub spec fn Building.is_ride(self, from: Place, to: Place) -> Bool {
  from.floor != to.floor
    and any shaft in @shafts.all { shaft.stops_at(from) and shaft.stops_at(to) }
}

pub spec fn Building.is_move(self, from: Place, to: Place) -> Bool {
  @is_step(from, to) or @is_ride(from, to)
}

pub spec fn Building.has_one_door(self, place: Place) -> Bool {
  any doorstep: Place {
    every to: Place { @is_step(place, to) == (to == doorstep) }
  }
}

pub spec fn Building.is_route(self, route: [Place]) -> Bool {
  route.size > 0
    and route[0] == @entrance
    and every i in 1..route.size { @is_move(route[i - 1], route[i]) }
}

pub spec fn Building.leads_to(self, route: [Place], place: Place) -> Bool {
  @is_route(route) and route[route.size - 1] == place
}

// Unlike a list in code, this has no limit on its size, so a proof can always add a move to it.
pub spec data Walk { places: List<Place> }

pub spec fn Building.can_reach(self, place: Place) -> Bool {
  any walk: Walk { @leads_to(walk.places, place) }
}

pub spec fn Building.is_solution(self, route: [Place]) -> Bool { @leads_to(route, @goal) }

// Nobody can get outdoors, above the roof, or into an elevator on a floor that it skips.
pub proof fn no_route_strays(building: Building, route: [Place]) {
  require building.is_route(route)
  claim every place in route { building.is_walkable(place) }

  prove every i in 1..route.size { building.is_walkable(route[i]) } by {
    no_move_strays(building, route[i - 1], route[i])
  }
}

proof fn no_move_strays(building: Building, from: Place, to: Place) {
  require building.is_move(from, to)
  claim building.is_walkable(to)
}

pub fn Building.is_open(self, from: Place, to: Place) -> Bool {
  claim result == @is_step(from, to)

  from.floor == to.floor
    and from.square.distance(to.square) == 1
    and (@passages.has((from, to)) or @passages.has((to, from)))
}

pub fn Building.is_dead_end(self, place: Place) -> Bool {
  claim result == @has_one_door(place)

  place.neighbors().count(next => @is_open(place, next)) == 1
}

// The places that are one step or one ride away.
pub fn Building.moves(self, from: Place) -> List<Place> {
  claim every to: Place { result.has(to) == @is_move(from, to) }

  var moves = from.neighbors().filter(to => @is_open(from, to))
  if @shafts.find(from) is some(index) and not @shafts.skip(from) {
    proof a_shaft_passes_its_stops(@shafts.all[index])
    moves += @shafts.all[index].landings().filter(to => to != from)
  }

  moves
}

pub fn Building.is_solved_by(self, route: [Place]) -> Bool {
  claim result == @is_solution(route)

  if route.first() != @entrance or route.last() != @goal { return false }
  for i in 1..route.size {
    (from, to) = (route[i - 1], route[i])
    is_allowed = if from.floor == to.floor { @is_open(from, to) } else { @shafts.join(from, to) }
    if not is_allowed { return false }
  }

  true
}

// Whether the plans are the same, whatever the order in which they were built.
pub spec fn Building.looks_like(self, other: Building) -> Bool {
  @entrance == other.entrance
    and @goal == other.goal
    and @floors == other.floors
    and @outline.squares == other.outline.squares
    and every shaft in @shafts.all { other.shafts.all.has(shaft) }
    and every shaft in other.shafts.all { @shafts.all.has(shaft) }
    and every from: Place {
      every to: Place { @is_step(from, to) == other.is_step(from, to) }
    }
}

pub fn Building.is_like(self, other: Building) -> Bool {
  claim result == @looks_like(other)

  (@entrance, @goal, @floors) == (other.entrance, other.goal, other.floors)
    and @outline.squares == other.outline.squares
    and @has_each_way_of(other)
    and other.has_each_way_of(self)
}

fn Building.has_each_way_of(self, other: Building) -> Bool {
  other.shafts.all.all(shaft => @shafts.all.has(shaft))
    and other.passages.all(((from, to)) => @is_open(from, to) == other.is_open(from, to))
}
