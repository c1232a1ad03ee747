import graph
import ./outline { Shape }

type Side = Int where 3 <= it <= 14

test "each square is in one wing, and each wing is in one piece" (
  shape: Shape,
  width: Side,
  depth: Side,
  seed: u64,
) {
  var rng = random.new(seed)
  footprint = Outline.of_shape(shape, width, depth)
  count = rng.between(1, min(9, footprint.squares.size))
  wings = divide(footprint, count, edit rng)

  expect wings.size == count
  expect wings.sum(wing => wing.size) == footprint.squares.size
  expect Set.of(wings.flat_map(wing => wing)) == footprint.squares
  for wing in wings {
    piece = graph.reachable([wing[0]], square => square.neighbors().filter(next => wing.has(next)))
    expect piece.size == wing.size
  }
}
