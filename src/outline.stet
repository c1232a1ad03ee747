// A building's footprint, which all of its floors share.
import graph
import ./grid { Square }

pub type Length = Int where it >= 1, "must be at least 1"

// The squares are all in one piece, which touches each side of a box of this width and depth.
pub type Outline {
  pub readonly width: Length,
  pub readonly depth: Length,
  pub readonly squares: Set<Square>,
}
  claim every square in @squares { 0 <= square.x < @width and 0 <= square.y < @depth }

pub type OutlineError = empty | in_pieces | unknown_symbol(line: Int) | too_small(Shape)

pub OutlineError is Shown {
  fn text(self) -> LogLine {
    match self {
      :empty => "the outline has no squares"
      :in_pieces => "the outline isn't all in one piece"
      :unknown_symbol(line) => "line {line} of the outline may have only #, periods and spaces"
      :too_small(shape) => "--shape {shape} {shape.size_rule()}"
    }
  }
}

// In a smaller box, a shape would lose one of its parts.
pub table Shape | min_width: Int | min_depth: Int {
  rectangle     | 1              | 1
  l             | 2              | 2
  t             | 3              | 2
  u             | 3              | 2
  h             | 3              | 3
  cross         | 3              | 3
  courtyard     | 3              | 3
}

// The end of the message for a shape that's too small, as an option or in a book's list.
pub fn Shape.size_rule(self) -> LogLine {
  "has to be at least {@min_width} squares wide and {@min_depth} deep"
}

fn Shape.covers(self, square: Square, width: Length, depth: Length) -> Bool {
  is_center = width / 3 <= square.x < width - width / 3
  is_middle = depth / 3 <= square.y < depth - depth / 3
  is_in_stem = is_between_arms(square.x, width)
  is_south = square.y >= depth / 2
  match self {
    :rectangle => true
    :l => is_south or square.x < width - width / 2
    :t => is_in_stem or not is_south
    :u => is_south or not is_center
    :h => is_middle or not is_center
    :cross => is_in_stem or is_between_arms(square.y, depth)
    :courtyard => not (is_center and is_middle)
  }
}

// The arms of a T or a cross each take a quarter of its length, and at least one square.
fn is_between_arms(position: Int, length: Length) -> Bool {
  arm = max(1, length / 4)
  arm <= position < length - arm
}

pub fn Outline.of_shape(shape: Shape, width: Length, depth: Length) -> Outline {
  if width < shape.min_width or depth < shape.min_depth { fail OutlineError.too_small(shape) }

  var squares = List<Square>()
  for y in 0..depth {
    for x in 0..width {
      if shape.covers(Square { x, y }, width, depth) { squares.push(Square { x, y }) }
    }
  }

  Outline.of_squares(squares)
}

// Reads a drawing that has a # for each square indoors, and a period or a space for the others.
pub fn Outline.parse(drawing: Str) -> Outline {
  var squares = List<Square>()
  for y, line in drawing.lines() {
    for x, symbol in line.bytes {
      match symbol {
        '#' => squares.push(Square { x, y })
        '.' | ' ' => {}
        else => fail OutlineError.unknown_symbol(y + 1)
      }
    }
  }

  Outline.of_squares(squares)
}

// Drops any margin around the squares.
fn Outline.of_squares(squares: [Square]) -> Outline {
  first = squares.first() else fail OutlineError.empty
  var low = first, high = first
  for done, square in squares {
    invariant every seen in squares[..done] {
      low.x <= seen.x <= high.x and low.y <= seen.y <= high.y
    }

    low = Square { x: min(low.x, square.x), y: min(low.y, square.y) }
    high = Square { x: max(high.x, square.x), y: max(high.y, square.y) }
  }

  // Stairs and elevators only go straight up, so nothing could link two pieces.
  indoors = Set.of(squares)
  piece = graph.reachable([first], square => square.neighbors().filter(next => indoors.has(next)))
  if piece.size < indoors.size { fail OutlineError.in_pieces }

  Outline {
    width: high.x - low.x + 1,
    depth: high.y - low.y + 1,
    squares: Set.of(squares.map(square => square.shifted(-low.x, -low.y))),
  }
}
