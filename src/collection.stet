// Makes the mazes that a list asks for, and puts them in the book's order.
import random
import ./maker { NoMazeFound }
import ./maze { Maze }
import ./requests { Request }

pub const max_misses = 20

// `request` is a position in the list of requests.
pub data Pick { request: Int, seed: u64, maze: Maze }

pub data NoNewMaze { line: Int }

pub fn collect(requests: [Request], book_seed: u64) -> List<Pick> {
  claim if succeeds {
    are_as_listed(result, requests) and are_all_different(result)
  }

  claim if succeeds { are_in_order(result) }

  var picks = make_all(requests, book_seed)
  spec unsorted = picks
  picks.sort_by(pick => (pick.maze.grade.detours, pick.maze.floor_changes, pick.request))
  proof permutation_all_pairs(
    picks,
    unsorted,
    (a, b) => not a.maze.building.looks_like(b.maze.building),
  )
  picks
}

fn make_all(requests: [Request], book_seed: u64) -> List<Pick> {
  claim if succeeds {
    are_as_listed(result, requests) and are_all_different(result)
  }

  var picks = List<Pick>(), rng = random.new(book_seed)
  for index, request in requests {
    invariant is_partly_made(picks, requests, index, 0)

    for done in 0..request.count {
      invariant is_partly_made(picks, requests, index, done)

      (seed, maze) = find_new_maze(request, picks, () => u64(rng.below(maker.fresh_seeds)))
      picks.push(Pick { request: index, seed, maze })
    }
  }

  picks
}

spec fn is_partly_made(picks: [Pick], requests: [Request], current: Int, done: Int) -> Bool {
  are_all_different(picks)
    and every pick in picks { fulfills(pick, requests) }
    and every index, request in requests {
      picks.count(pick => pick.request == index)
        == if index < current { request.count } else if index == current { done } else { 0 }
    }
}

fn find_new_maze(request: Request, picks: [Pick], next_seed: fn() -> u64) -> (u64, Maze) {
  claim if succeeds {
    is_asked_for(result.1, request)
      and every pick in picks { not pick.maze.building.looks_like(result.1.building) }
  }

  for _ in 0..max_misses {
    seed = next_seed()
    made = maker.make(request.outline, request.floors, request.grade, seed) catch NoMazeFound(_) {
      continue
    }

    if not picks.any(pick => pick.maze.building.is_like(made.building)) { return (seed, made) }
  }

  fail NoNewMaze { line: request.line }
}

// Each line has just its count of mazes, of its grade, height and outline, and there are no others.
pub spec fn are_as_listed(picks: [Pick], requests: [Request]) -> Bool {
  every index, request in requests { picks.count(pick => pick.request == index) == request.count }
    and every pick in picks { fulfills(pick, requests) }
}

spec fn fulfills(pick: Pick, requests: [Request]) -> Bool {
  0 <= pick.request < requests.size and is_asked_for(pick.maze, requests[pick.request])
}

spec fn is_asked_for(maze: Maze, request: Request) -> Bool {
  maze.grade == request.grade and maze.building.has_form(request.outline, request.floors)
}

pub spec fn are_all_different(picks: [Pick]) -> Bool {
  every i, first in picks {
    every j, second in picks {
      i == j or not first.maze.building.looks_like(second.maze.building)
    }
  }
}

pub spec fn are_in_order(picks: [Pick]) -> Bool {
  every i in 1..picks.size { may_precede(picks[i - 1], picks[i]) }
}

spec fn may_precede(first: Pick, second: Pick) -> Bool {
  (a, b) = (first.maze, second.maze)
  if a.grade != b.grade { return Int(a.grade) < Int(b.grade) }
  if a.floor_changes != b.floor_changes { return a.floor_changes < b.floor_changes }
  first.request <= second.request
}
