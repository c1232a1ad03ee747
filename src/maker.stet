// Drafts buildings, and picks one that earns its grade.
import random { Rng }
import ./building { Building }
import ./draft { Draft }
import ./links { Tree }
import ./maze { Grade, Maze, Rejection, judge }
import ./outline { Outline }

pub type Floors = Int where it >= 2, "must be at least 2"

// A cramped building may have no maze at all, so the search has to stop somewhere.
pub const max_drafts = 1000

// Taking the longest of a few weeds out the mazes that earn their grade and do nothing else.
const finalist_count = 3

const squares_per_wing = 9
const wings_per_loop = 7

pub type NoMazeFound {}

pub fn make(outline: Outline, floors: Floors, grade: Grade, seed: u64) -> Maze {
  // The maze is the one that was asked for.
  claim if succeeds {
    result.building.has_form(outline, floors) and result.grade == grade
  }

  var finalists = List<Maze>()
  for number in 0..max_drafts {
    invariant every finalist in finalists {
      finalist.building.has_form(outline, floors) and finalist.grade == grade
    }

    var rng = random.stream(seed, number)
    building = propose(outline, floors, grade, edit rng) else continue
    accepted = judge(building, grade) catch Rejection(_) { continue }
    finalists.push(accepted)
    if finalists.size == finalist_count { break }
  }

  finalists.max_by(finalist => finalist.floor_changes) else fail NoMazeFound {}
}

fn propose(outline: Outline, floors: Floors, grade: Grade, edit rng: Rng) -> Building? {
  claim if result is some(building) { building.has_form(outline, floors) }

  var draft = Draft(outline, floors, try wings_per_floor(outline.squares.size, grade), edit rng)
  tree = Tree.grow(edit draft, edit rng)
  goal_wing = try tree.choose_goal(draft, grade.detours)
  tree.add_loops(draft.wings.size / wings_per_loop, edit draft, edit rng)
  draft.finish(goal_wing, edit rng)
}

// The goal's floor needs a wing for each visit. Where there's room, it gets more for false trails.
fn wings_per_floor(area: Int, grade: Grade) -> Int? {
  visits = grade.detours + 1
  if area < visits { return none }
  (area / squares_per_wing).clamp(visits, visits + visits / 2)
}
