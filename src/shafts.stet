// Stairs and elevators. A shaft has just one square, so it can't drift from plan to plan.
import ./grid { Place, Square }

// A stair joins two floors that are next to each other. Any other shaft is an elevator, and skips
// at least one floor.
pub data Shaft { square: Square, stops: List<Int> } where are_valid_stops(stops)

pub fn are_valid_stops(stops: [Int]) -> Bool {
  stops.size >= 2
    and every i in 1..stops.size { 1 <= stops[i - 1] < stops[i] }
    and (stops.size == 2 or any i in 1..stops.size { stops[i] - stops[i - 1] > 1 })
}

pub fn Shaft.bottom(self) -> Int { @stops[0] }

pub fn Shaft.top(self) -> Int { @stops[@stops.size - 1] }

pub fn Shaft.is_stair(self) -> Bool { @top() - @bottom() == 1 }

pub fn Shaft.landings(self) -> List<Place> { @stops.map(floor => @square.on(floor)) }

pub spec fn Shaft.passes(self, place: Place) -> Bool {
  place.square == @square and @stops[0] <= place.floor <= @stops[@stops.size - 1]
}

pub spec fn Shaft.stops_at(self, place: Place) -> Bool {
  @passes(place) and @stops.has(place.floor)
}

pub proof fn a_shaft_passes_its_stops(shaft: Shaft) {
  claim every floor in shaft.stops { shaft.bottom() <= floor <= shaft.top() }
}

// All of a building's shafts. `owners` says which of them takes up each place.
pub type Shafts { pub readonly all: List<Shaft>, owners: Map<Place, Int> }
  claim every index, shaft in @all {
    every place: Place {
      if shaft.passes(place) { @owners.get(place) == index }
    }
  }
  claim every place, index in @owners { 0 <= index < @all.size and @all[index].passes(place) }

pub proof fn no_square_is_shared(shafts: Shafts, place: Place) {
  claim every i, first in shafts.all {
    every j, second in shafts.all {
      if first.passes(place) and second.passes(place) { i == j }
    }
  }
}

pub fn Shafts.new() -> Shafts { Shafts { all: [], owners: Map() } }

// Returns the position in `all` of the shaft that takes up this place.
pub fn Shafts.find(self, place: Place) -> Int? {
  claim every index, shaft in @all { (result == index) == shaft.passes(place) }

  @owners.get(place)
}

pub fn Shafts.add(edit self, shaft: Shaft) {
  require every floor in shaft.bottom()..=shaft.top() { @find(shaft.square.on(floor)) is none }
  claim @all == old @all + [shaft]

  spec before = @owners
  prove every place: Place {
    if shaft.passes(place) { not before.has(place) }
  } by {
    prove if shaft.passes(place) { @find(shaft.square.on(place.floor)) is none }
  }

  for floor in shaft.bottom()..shaft.top() + 1 {
    invariant every place: Place {
      @owners.get(place)
        == if shaft.passes(place) and place.floor < floor {
          some(@all.size)
        } else {
          before.get(place)
        }
    }

    @owners[shaft.square.on(floor)] = @all.size
  }

  @all.push(shaft)
}

// Whether an elevator goes through this place without stopping.
pub fn Shafts.skip(self, place: Place) -> Bool {
  claim result == any shaft in @all { shaft.passes(place) and not shaft.stops_at(place) }

  @owners.get(place) is some(index) and not @all[index].stops.has(place.floor)
}

pub spec fn Shafts.stop_at(self, place: Place) -> Bool {
  any shaft in @all { shaft.stops_at(place) }
}

// Whether one shaft stops at both places.
pub fn Shafts.join(self, from: Place, to: Place) -> Bool {
  claim result == any shaft in @all { shaft.stops_at(from) and shaft.stops_at(to) }

  index = @owners.get(from) else return false
  @owners.get(to) == index and @all[index].stops.has(from.floor) and @all[index].stops.has(to.floor)
}
