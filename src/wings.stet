// Divides a floor into wings.
import random { Rng }
import ./grid { Square }
import ./outline { Outline }

// A wing grows from one of its newest squares. That gives it long arms, which interlock with other
// wings' so that the eye can't find the boundary, and lie over more of the wings on other floors.
const growing_tip = 4

// Each wing's first square is the loneliest of this many.
const seed_candidates = 8

// Returns each wing's squares, which are in one piece.
pub fn divide(outline: Outline, count: Int, edit rng: Rng) -> List<List<Square>> {
  require 1 <= count <= outline.squares.size

  seeds = scatter(outline, count, edit rng)
  var taken = Set.of(seeds)
  var wings = seeds.map(seed => List.filled(1, seed))
  var frontiers = copy wings

  // The wings take turns, so they stay the same size until one is hemmed in.
  while taken.size < outline.squares.size {
    for index in 0..count {
      square = next_square(edit frontiers[index], outline, taken, edit rng) else continue
      taken.add(square)
      wings[index].push(square)
      frontiers[index].push(square)
    }
  }

  wings
}

fn scatter(outline: Outline, count: Int, edit rng: Rng) -> List<Square> {
  var unused = outline.squares.keys(), seeds = List<Square>()
  for _ in 0..count {
    candidates = List.filled_by(seed_candidates, _ => rng.below(unused.size))
    chosen = candidates.max_by(index => unused[index].distance_to_nearest(seeds))
    seeds.push(unused.swap_remove(chosen else panic("there's always a candidate")))
  }

  seeds
}

// Picks a free square beside the frontier, and drops the frontier's squares that turn out to have
// none.
fn next_square(
  edit frontier: List<Square>,
  outline: Outline,
  taken: Set<Square>,
  edit rng: Rng,
) -> Square? {
  while not frontier.is_empty() {
    index = frontier.size - 1 - rng.below(min(frontier.size, growing_tip))
    free =
      frontier[index].neighbors().filter(next => outline.squares.has(next) and not taken.has(next))
    if not free.is_empty() { return rng.choice(free) }
    _ = frontier.remove(index)
  }

  none
}
