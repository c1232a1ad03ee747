// A building under construction. Wings come first, then shafts, and then corridors around those.
import graph
import random { Rng }
import ./building { Building }
import ./grid { Place, Square }
import ./outline { Outline }
import ./shafts { Shaft, Shafts }
import ./wings { divide }

// A position in a draft's `wings`.
pub type WingId = Int

// `doorsteps` are the squares just inside the wing's doors, starting with the first that it got.
pub data Wing { floor: Int, squares: List<Square>, doorsteps: List<Square> = [] }

pub type Draft {
  outline: Outline,
  pub readonly floors: Int,
  pub readonly wings: List<Wing>,
  pub readonly wing_at: Map<Place, WingId>,
  pub readonly entrance: Place,
  shafts: Shafts = Shafts(),
  passages: Set<(Place, Place)> = Set(),
}

pub fn Draft.new(outline: Outline, floors: Int, wings_per_floor: Int, edit rng: Rng) -> Draft {
  require floors >= 1

  var wings = List<Wing>(), wing_at = Map<Place, WingId>()
  for floor in 1..=floors {
    for squares in divide(outline, wings_per_floor, edit rng) {
      for square in squares { wing_at[square.on(floor)] = wings.size }
      wings.push(Wing { floor, squares })
    }
  }

  south_row = outline.squares.keys().filter(square => square.y == outline.depth - 1)
  front_door = rng.choice(south_row) else panic("an outline touches each side of its box")
  wings[wing_at[front_door.on(1)]].doorsteps.push(front_door)
  Draft { outline, floors, wings, wing_at, entrance: front_door.on(1) }
}

pub fn Draft.has_room_for(self, shaft: Shaft) -> Bool {
  every floor in shaft.bottom()..=shaft.top() { @can_spare(shaft.square.on(floor)) }
}

// Whether a shaft here would leave its wing's doors clear, and its corridors in one piece.
fn Draft.can_spare(self, place: Place) -> Bool {
  wing = @wing_at[place]
  @is_corridor(place, wing)
    and not @wings[wing].doorsteps.has(place.square)
    and has_way_around(place, next => @is_corridor(next, wing))
}

// One wing that's cut off spoils a whole draft, so a tower can't leave that to chance. A lower
// building takes the risk, since the wing may yet get a door, and narrow outlines depend on that.
const lowest_tower = 21

pub fn Draft.is_too_risky(self, shaft: Shaft) -> Bool {
  @floors >= lowest_tower
    and any floor in shaft.bottom()..=shaft.top() { @would_cut_off_a_wing(shaft.square.on(floor)) }
}

// Whether a shaft here would split its floor, and leave a piece that has no door.
fn Draft.would_cut_off_a_wing(self, place: Place) -> Bool {
  if has_way_around(place, next => @is_free(next)) { return false }

  sides = Set.of(place.neighbors().filter(side => @is_free(side)))
  sides.any(side => {
    piece =
      graph.reachable([side], from => from.neighbors().filter(to => to != place and @is_free(to)))
    not piece.has_all(sides) and piece.all(part => @wings[@wing_at[part]].doorsteps.is_empty())
  })
}

// The eight squares around one, in order, with the four that share a side at the even positions.
const ring: [(Int, Int); 8] = [(0, -1), (1, -1), (1, 0), (1, 1), (0, 1), (-1, 1), (-1, 0), (-1, -1)]

// Whether this place has open squares on its sides, all joined to each other around its corners.
fn has_way_around(place: Place, is_open: fn(Place) -> Bool) -> Bool {
  open = ring.map(((east, south)) => is_open(place.square.shifted(east, south).on(place.floor)))
  sides = [0, 2, 4, 6].count(i => open[i])
  corners = [0, 2, 4, 6].count(i => open[i] and open[i + 1] and open[(i + 2) % 8])
  1 <= sides <= corners + 1
}

fn Draft.is_corridor(self, place: Place, wing: WingId) -> Bool {
  @wing_at.get(place) == wing and @shafts.find(place) is none
}

// Whether this is a corridor of any wing.
fn Draft.is_free(self, place: Place) -> Bool { @wing_at.has(place) and @shafts.find(place) is none }

// Each landing gets just one door, so a reader never has to wonder about walking through it.
pub fn Draft.add_shaft(edit self, shaft: Shaft, edit rng: Rng) {
  require @has_room_for(shaft)

  @shafts.add(shaft)
  for landing in shaft.landings() {
    wing = @wing_at[landing]
    beside = landing.neighbors().filter(next => @is_corridor(next, wing))
    doorstep = rng.choice(beside) else panic("a spare square has a corridor beside it")
    @passages.add((landing, doorstep))
    @wings[wing].doorsteps.push(doorstep.square)
  }
}

// Carves the corridors, and puts the goal as far as it can be from its wing's first door. Returns
// none if that wing is all doorsteps.
pub fn Draft.finish(take self, goal_wing: WingId, edit rng: Rng) -> Building? {
  var carved = Map<Place, Int>(), passages = @passages
  for id, wing in @wings {
    first_door = wing.doorsteps.first() else continue
    passages.extend(@carve(id, first_door.on(wing.floor), edit carved, edit rng))
  }

  wing = @wings[goal_wing]
  goal = try wing.squares
    .map(square => square.on(wing.floor))
    .filter(place => carved.has(place) and not wing.doorsteps.has(place.square))
    .max_by(place => carved[place])

  Building {
    outline: @outline,
    floors: @floors,
    shafts: @shafts,
    passages,
    entrance: @entrance,
    goal,
  }
}

// Returns the passages of a maze with no loops, which fills the wing and takes over any doorless
// wing that it touches. `carved` gets each place's distance from `start`.
fn Draft.carve(
  self,
  wing: WingId,
  start: Place,
  edit carved: Map<Place, Int>,
  edit rng: Rng,
) -> List<(Place, Place)> {
  var passages = List<(Place, Place)>(), trail: List<Place> = [start]
  carved[start] = 0
  while not trail.is_empty() {
    if rng.chance(branch_chance) { trail.swap(rng.below(trail.size), trail.size - 1) }
    from = trail[trail.size - 1]
    uncarved = from.neighbors().filter(next => not carved.has(next) and @may_carve(next, wing))
    if rng.choice(uncarved) is some(to) {
      passages.push((from, to))
      carved[to] = carved[from] + 1
      trail.push(to)
    } else {
      _ = trail.pop()
    }
  }

  passages
}

// How often carving jumps back to start a side corridor. With none, a small wing is one long snake.
const branch_chance = 0.15

fn Draft.may_carve(self, place: Place, wing: WingId) -> Bool {
  owner = @wing_at.get(place) else return false
  (owner == wing or @wings[owner].doorsteps.is_empty()) and @shafts.find(place) is none
}
