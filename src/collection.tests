import ./building { Building }
import ./outline { Outline }
import ./puzzle
import ./requests { parse }
import ./samples { at, shaft, sound, with_shaft }
import ./shafts { Shafts }

test "the mazes go by grade, then floor changes, then line, and each one's seed makes it again" {
  listed = parse("2 hard 3 l 8 8\n4 easy 3 rectangle 5 5\n4 easy 3 u 6 6", :a4)
  picks = collect(listed, :a4, u64(each(1..4)))
  expect picks.map(pick => pick.request).sorted() == [0, 0, 1, 1, 1, 1, 2, 2, 2, 2]
  expect picks
    .map(pick => (Int(pick.maze.grade), pick.maze.floor_changes, pick.request))
    .is_sorted()
  for pick in picks {
    request = listed[pick.request]
    expect pick.maze == maker.make(request.outline, request.floors, request.grade, pick.seed)
  }
}

// Two books are only unlikely to share a maze if their seeds are spread over the whole range.
test "a book's seeds come from all over the numbers of up to ten digits" {
  set_time_limit(120s)
  picks = collect(parse("60 easy 2 rectangle 4 4", :a4), :a4, each(0, 7, u64.max_value()))
  expect Set.of(picks.map(pick => Int(pick.seed) / 2_000_000_000)) == Set.of([0, 1, 2, 3, 4])
  expect Set.of(picks.map(pick => Int(pick.seed) % 4)).size == 4
}

test "a building with few mazes never gives two puzzles that look alike, and soon runs out" {
  picks = collect(parse("60 easy 2 rectangle 4 2", :a4), :a4, 1)
  expect Set.of(picks.map(pick => puzzle.draw(pick.maze, 0))).size == 60
  expect collect(parse("\n1000 easy 2 rectangle 3 2", :a4), :a4, 1) fails NoNewMaze { line: 2 }
}

fn pick_of(request: Request, seed: u64) -> Pick? {
  Pick.fit(0, seed, maker.make(request.outline, request.floors, request.grade, seed), :a4)
}

test "19 seeds in a row may find no maze or a repeat, but not 20" {
  listed = parse("1 medium 4 rectangle 3 3", :a4)
  (barren, used, fresh) = (u64(6), u64(0), u64(1))
  expect pick_of(listed[0], barren) fails NoMazeFound {}
  picks = [try pick_of(listed[0], used)]

  misses = each(19, 20)
  var tries = 0
  found = find_new_maze(listed, 0, :a4, picks, () => {
    tries += 1
    if tries > misses { fresh } else if tries % 5 == 0 { barren } else { used }
  }) catch NoNewMaze(_) {
    expect misses == 20 and tries == 20
    return
  }

  expect misses == 19 and found.seed == fresh
}

test "a maze that's too large counts among 20 misses in a row, and is blamed wherever it came" {
  set_time_limit(120s)
  listed = parse("\n1 medium 20 rectangle 8 8", :a4)
  (crowded, used, fresh) = (u64(3), u64(0), u64(1))
  expect pick_of(listed[0], crowded) is none
  picks = [try pick_of(listed[0], used)]

  (misses, crowded_at) = each((19, 10), (20, 1), (20, 20))
  var tries = 0
  found = find_new_maze(listed, 0, :a4, picks, () => {
    tries += 1
    if tries > misses { fresh } else if tries == crowded_at { crowded } else { used }
  }) catch ListError(error) {
    expect error == :at(2, :too_large) and misses == 20 and tries == 20
    return
  }

  expect misses == 19 and found.seed == fresh
}

test "the order in which a building was built makes no difference to it" {
  var shafts = Shafts()
  for each in sound().shafts.all.reversed() { shafts.add(each) }
  passages = Set.of(sound().passages.keys().reversed().map(((from, to)) => (to, from)))
  expect sound().is_like(Building { ..sound(), shafts, passages })
}

test "buildings differ if a wall, a shaft, the entrance, the goal, the height or the outline does" {
  other = each(
    Building { ..sound(), passages: sound().passages.union(Set.of([(at(1, 3), at(1, 4))])) },
    with_shaft(sound(), shaft(5, [1, 2])),
    Building { ..sound(), entrance: at(1, 2) },
    Building { ..sound(), goal: at(1, 5) },
    Building { ..sound(), floors: 4 },
    Building { ..sound(), outline: Outline.parse("########") },
  )
  expect not sound().is_like(other) and not other.is_like(sound())
}
