// Positions on a plan, and in a stack of plans.

// On a plan, x runs to the east and y to the south, both from 0.
pub data Square { x: Int, y: Int }

// Floors are numbered from 1, as they are on the page.
pub data Place { floor: Int, square: Square }

pub fn Square.shifted(self, east: Int, south: Int) -> Square {
  Square { x: @x + east, y: @y + south }
}

pub fn Square.neighbors(self) -> [Square; 4] {
  [@shifted(0, -1), @shifted(1, 0), @shifted(0, 1), @shifted(-1, 0)]
}

// The number of steps between two squares, if there were no walls.
pub fn Square.distance(self, other: Square) -> Int { (@x - other.x).abs() + (@y - other.y).abs() }

// With no others, every square is equally far away.
pub fn Square.distance_to_nearest(self, others: [Square]) -> Int {
  others.map(other => @distance(other)).min() else Int.max_value()
}

pub fn Square.on(self, floor: Int) -> Place { Place { floor, square: self } }

pub fn Place.neighbors(self) -> List<Place> { @square.neighbors().map(next => next.on(@floor)) }

test "a square's neighbors are the four that are one step away" (x: i8, y: i8) {
  square = Square { x, y }
  expect Set.of(square.neighbors()).size == 4
  expect square.neighbors().all(next => square.distance(next) == 1)
}
