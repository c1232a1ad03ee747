// Buildings for the tests. Those that are made by hand are one square deep.
import ./building { Building }
import ./grid { Place, Square }
import ./maker
import ./maze { Grade, Maze }
import ./outline { Outline, Shape }
import ./shafts { Shaft, Shafts }

pub fn at(floor: Int, x: Int) -> Place { Square { x, y: 0 }.on(floor) }

pub fn shaft(x: Int, stops: List<Int>) -> Shaft { Shaft { square: Square { x, y: 0 }, stops } }

// The only way from the entrance (e) to the goal (g) is by elevator A, and then stairs B and C.
//
//   x        0 1 2 3 4 5 6
//   floor 3  .-A-B C-g-.-.
//   floor 2  . # B-C .-.-.
//   floor 1  e-A-.-.-.-.-.
pub fn one_detour() -> Building {
  three_floors(
    [shaft(1, [1, 3]), shaft(2, [2, 3]), shaft(3, [2, 3])],
    [(1, 0, 6), (2, 2, 3), (2, 4, 6), (3, 0, 2), (3, 3, 6)],
    entrance: at(1, 0),
    goal: at(3, 4),
  )
}

pub fn one_detour_route() -> List<Place> {
  [at(1, 0), at(1, 1), at(3, 1), at(3, 2), at(2, 2), at(2, 3), at(3, 3), at(3, 4)]
}

// This one keeps every rule. The way is by elevator A, and then stairs E and C.
//
//   x        0 1 2 3 4 5 6
//   floor 3  .-.-D A-.-.-E
//   floor 2  B-.-D # C-.-E
//   floor 1  B-e-.-A C-.-g
pub fn sound() -> Building {
  three_floors(
    [shaft(6, [2, 3]), shaft(4, [1, 2]), shaft(3, [1, 3]), shaft(2, [2, 3]), shaft(0, [1, 2])],
    [(1, 0, 3), (1, 4, 6), (2, 0, 2), (2, 4, 6), (3, 0, 2), (3, 3, 6)],
    entrance: at(1, 1),
    goal: at(1, 6),
  )
}

// A corridor is given by its floor, and the x of its west and east ends.
fn three_floors(
  all: [Shaft],
  corridors: [(Int, Int, Int)],
  entrance: Place,
  goal: Place,
) -> Building {
  var shafts = Shafts(), passages = Set<(Place, Place)>()
  for each in all { shafts.add(each) }
  for (floor, west, east) in corridors {
    for x in west..east { passages.add((at(floor, x), at(floor, x + 1))) }
  }

  Building { outline: Outline.parse("#######"), floors: 3, shafts, passages, entrance, goal }
}

// Adds a shaft, and walls it in on the floors that it skips.
pub fn with_shaft(building: Building, added: Shaft) -> Building {
  var shafts = building.shafts, passages = building.passages
  shafts.add(added)
  passages.retain(((from, to)) => not shafts.skip(from) and not shafts.skip(to))
  Building { ..building, shafts, passages }
}

pub fn rectangle(floors: Int, width: Int, depth: Int, grade: Grade, seed: u64) -> Maze {
  maker.make(Outline.of_shape(:rectangle, width, depth), floors, grade, seed)
}

pub type Side = Int where 8 <= it <= 12
pub type FewFloors = Int where 2 <= it <= 6

// What a user might ask for, at a size that has room for any grade and that a slow solver can
// check.
pub data Order {
  shape: Shape,
  width: Side,
  depth: Side,
  floors: FewFloors,
  grade: Grade,
  seed: u64,
}

pub fn Order.outline(self) -> Outline { Outline.of_shape(@shape, @width, @depth) }

pub fn Order.maze(self) -> Maze { maker.make(@outline(), @floors, @grade, @seed) }

// An outline as a user would draw it.
pub const drawing = "#####\n#####\n########\n########\n########\n"

// A book's list, whose two mazes take five pages.
pub const short_list = "2 easy 2 rectangle 4 4\n"
