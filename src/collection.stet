// Makes the mazes that a list asks for, fits them to the paper, and puts them in the book's order.
import random
import ./maker { NoMazeFound }
import ./maze { Maze }
import ./paper { Paper }
import ./requests { ListError, Request }
import ./section { Section }

pub const max_misses = 20

// There are so many that two books are unlikely to draw the same one.
pub const maze_seeds = 10_000_000_000

// `request` is a position in the list of requests.
pub type Pick {
  pub readonly request: Int,
  pub readonly seed: u64,
  pub readonly maze: Maze,
  pub readonly puzzle: Section,
  pub readonly key: Section,
}
  claim @puzzle.shows(:puzzle, @maze, @seed) and @key.shows(:key, @maze, @seed)

// Returns none if the puzzle or the key is too large for two pages.
fn Pick.fit(request: Int, seed: u64, take maze: Maze, paper: Paper) -> Pick? {
  puzzle = try Section.fit(:puzzle, maze, seed, paper)
  key = try Section.fit(:key, maze, seed, paper)
  Pick { request, seed, maze, puzzle, key }
}

pub data NoNewMaze { line: Int }

pub fn collect(requests: [Request], paper: Paper, book_seed: u64) -> List<Pick> {
  claim if succeeds {
    are_as_listed(result, requests) and are_all_different(result)
  }

  claim if succeeds { are_in_order(result) }

  var picks = make_all(requests, paper, book_seed)
  spec unsorted = picks
  picks.sort_by(pick => (pick.maze.grade.detours, pick.maze.floor_changes, pick.request))
  proof permutation_all_pairs(
    picks,
    unsorted,
    (a, b) => not a.maze.building.looks_like(b.maze.building),
  )
  picks
}

fn make_all(requests: [Request], paper: Paper, book_seed: u64) -> List<Pick> {
  claim if succeeds {
    are_as_listed(result, requests) and are_all_different(result)
  }

  var picks = List<Pick>(), rng = random.new(book_seed)
  for index, request in requests {
    invariant is_partly_made(picks, requests, index, 0)

    for done in 0..request.count {
      invariant is_partly_made(picks, requests, index, done)

      pick = find_new_maze(requests, index, paper, picks, () => u64(rng.below(maze_seeds)))
      picks.push(pick)
    }
  }

  picks
}

spec fn is_partly_made(picks: [Pick], requests: [Request], current: Int, done: Int) -> Bool {
  are_all_different(picks)
    and every pick in picks { fulfills(pick, requests) }
    and every index, request in requests {
      picks.count(pick => pick.request == index)
        == if index < current { request.count } else if index == current { done } else { 0 }
    }
}

fn find_new_maze(
  requests: [Request],
  index: Int,
  paper: Paper,
  picks: [Pick],
  next_seed: fn() -> u64,
) -> Pick {
  claim if succeeds {
    result.request == index
      and fulfills(result, requests)
      and every pick in picks { not pick.maze.building.looks_like(result.maze.building) }
  }

  request = requests[index]
  var was_any_too_large = false
  for _ in 0..max_misses {
    seed = next_seed()
    made = maker.make(request.outline, request.floors, request.grade, seed) catch NoMazeFound(_) {
      continue
    }

    if picks.any(pick => pick.maze.building.is_like(made.building)) { continue }
    if Pick.fit(index, seed, made, paper) is some(fitted) { return fitted }
    was_any_too_large = true
  }

  if was_any_too_large { fail ListError.at(request.line, :too_large) }
  fail NoNewMaze { line: request.line }
}

// Each line has just its count of mazes, of its grade, height and outline, and there are no others.
pub spec fn are_as_listed(picks: [Pick], requests: [Request]) -> Bool {
  every index, request in requests { picks.count(pick => pick.request == index) == request.count }
    and every pick in picks { fulfills(pick, requests) }
}

spec fn fulfills(pick: Pick, requests: [Request]) -> Bool {
  0 <= pick.request < requests.size and is_asked_for(pick.maze, requests[pick.request])
}

spec fn is_asked_for(maze: Maze, request: Request) -> Bool {
  maze.grade == request.grade and maze.building.has_form(request.outline, request.floors)
}

pub spec fn are_all_different(picks: [Pick]) -> Bool {
  every i, first in picks {
    every j, second in picks {
      i == j or not first.maze.building.looks_like(second.maze.building)
    }
  }
}

pub spec fn are_in_order(picks: [Pick]) -> Bool {
  every i in 1..picks.size { may_precede(picks[i - 1], picks[i]) }
}

spec fn may_precede(first: Pick, second: Pick) -> Bool {
  (a, b) = (first.maze, second.maze)
  if a.grade != b.grade { return Int(a.grade) < Int(b.grade) }
  if a.floor_changes != b.floor_changes { return a.floor_changes < b.floor_changes }
  first.request <= second.request
}
