// Decides which wings the stairs and elevators link, and which wing has the goal.
//
// The links form a tree that grows from the entrance: a long trunk that wanders between floors,
// with false trails along it. Nothing here is trusted, since the finished building is judged.
import random { Rng }
import ./draft { Draft, WingId }
import ./shafts { Shaft, are_valid_stops }

const elevator_reach = 5  // Floors above or below the wing that it's built from.
const stair_chance = 0.55
const third_stop_chance = 0.5
const longest_false_trail = 2
const square_candidates = 4

// How the tree gets to a wing. `depth` counts floor changes from the entrance.
type Branch { parent: WingId?, depth: Int, has_stair: Bool, has_elevator: Bool }

pub type Tree { branches: Map<WingId, Branch> }

// Adds shafts to the draft until no more wings can be linked.
pub fn Tree.grow(edit draft: Draft, edit rng: Rng) -> Tree {
  lobby = draft.wing_at[draft.entrance]
  root = Branch { parent: none, depth: 0, has_stair: false, has_elevator: false }
  var tree = Tree { branches: Map.of_pairs([(lobby, root)]) }, growing: List<WingId> = [lobby]
  while growing.pop() is some(wing) {
    onward = tree.branch_out(wing, edit draft, edit rng)
    if onward.is_empty() { continue }

    growing.push(wing)
    for _ in 0..rng.between(0, longest_false_trail) {
      growing += tree.branch_out(growing[growing.size - 1], edit draft, edit rng)
    }

    growing += onward
  }

  tree
}

// Adds a shaft from this wing to some that have none, if one fits, and returns those wings.
fn Tree.branch_out(edit self, from: WingId, edit draft: Draft, edit rng: Rng) -> List<WingId> {
  shaft = propose_shaft(draft, from, edit rng, wing => not @branches.has(wing)) else return []
  draft.add_shaft(shaft, edit rng)

  parent = @branches[from]
  branch = Branch {
    parent: from,
    depth: parent.depth + 1,
    has_stair: parent.has_stair or shaft.is_stair(),
    has_elevator: parent.has_elevator or not shaft.is_stair(),
  }

  reached = other_wings(draft, shaft, from)
  for wing in reached { @branches[wing] = branch }
  reached
}

// Adds up to `count` shafts that close loops, so that not every false trail is a dead end.
// Each joins wings of equal depth, so the best route stays the only best one. But it may open a
// longer way around a detour, and then the building is rejected.
pub fn Tree.add_loops(self, count: Int, edit draft: Draft, edit rng: Rng) {
  var wings = @branches.keys(), added = 0
  rng.shuffle(edit wings)
  for from in wings {
    if added == count { return }
    depth = @branches[from].depth
    shaft = propose_shaft(draft, from, edit rng, wing => @branches.get(wing)?.depth == depth)
      else continue
    draft.add_shaft(shaft, edit rng)
    added += 1
  }
}

// Returns the deepest wing whose route has just this many detours, and takes both kinds of shaft.
pub fn Tree.choose_goal(self, draft: Draft, detours: Int) -> WingId? {
  deepest_first = @branches.keys().sorted_by(wing => -@branches[wing].depth)
  for wing in deepest_first {
    branch = @branches[wing]
    is_varied = branch.has_stair and (branch.has_elevator or draft.floors < 3)
    if is_varied and @detours_to(wing, draft) == detours { return wing }
  }

  none
}

// The route has to leave each other wing on the goal's floor that it goes through.
fn Tree.detours_to(self, goal: WingId, draft: Draft) -> Int {
  var wing = goal, detours = 0
  while @branches[wing].parent is some(parent) {
    if draft.wings[parent].floor == draft.wings[goal].floor { detours += 1 }
    wing = parent
  }

  detours
}

// Finds room for a shaft in this wing, whose other stops are all in wings that are wanted.
fn propose_shaft(
  draft: Draft,
  from: WingId,
  edit rng: Rng,
  is_wanted: fn(WingId) -> Bool,
) -> Shaft? {
  wing = draft.wings[from]
  var squares = copy wing.squares
  rng.shuffle(edit squares)
  for stops in stops_to_try(wing.floor, draft.floors, edit rng) {
    var candidates = List<Shaft>()
    for square in squares {
      shaft = Shaft { square, stops }
      if other_wings(draft, shaft, from).all(is_wanted)
          and draft.has_room_for(shaft)
          and not draft.is_too_risky(shaft) {
        candidates.push(shaft)
        if candidates.size == square_candidates { break }
      }
    }

    // Keeping away from the wing's other doors leaves some maze to solve between them.
    best =
      candidates.max_by(shaft => shaft.square.distance_to_nearest(wing.doorsteps)) else continue
    return best
  }

  none
}

fn other_wings(draft: Draft, shaft: Shaft, from: WingId) -> List<WingId> {
  shaft.landings().map(landing => draft.wing_at[landing]).filter(wing => wing != from)
}

// The stops of a shaft from this floor to each other one within reach, in a random order.
fn stops_to_try(floor: Int, floors: Int, edit rng: Rng) -> List<List<Int>> {
  lowest = max(1, floor - elevator_reach)
  highest = min(floors, floor + elevator_reach)
  var stairs = List<List<Int>>(), two_stops = List<List<Int>>(), three_stops = List<List<Int>>()
  for other in lowest..=highest {
    if other == floor { continue }
    pair = [floor, other].sorted()
    if pair[1] - pair[0] == 1 { stairs.push(pair) } else { two_stops.push(pair) }

    triple = [floor, other, rng.between(lowest, highest)].sorted()
    if are_valid_stops(triple) and rng.chance(third_stop_chance) { three_stops.push(triple) }
  }

  rng.shuffle(edit stairs)
  rng.shuffle(edit two_stops)
  rng.shuffle(edit three_stops)
  elevators = three_stops + two_stops
  if rng.chance(stair_chance) { stairs + elevators } else { elevators + stairs }
}
