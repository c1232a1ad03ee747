fn Outline.rows(self) -> Text {
  List
    .filled_by(@depth, y => {
      List.filled_by(@width, x => if @squares.has(Square { x, y }) { "#" } else { "." }).join("")
    })
    .join(" ")
}

test "each shape looks like its name" {
  expect Outline.of_shape(:rectangle, 3, 2).rows() == "### ###"
  expect Outline.of_shape(:l, 4, 4).rows() == "##.. ##.. #### ####"
  expect Outline.of_shape(:t, 4, 4).rows() == "#### #### .##. .##."
  expect Outline.of_shape(:u, 6, 4).rows() == "##..## ##..## ###### ######"
  expect Outline.of_shape(:h, 3, 3).rows() == "#.# ### #.#"
  expect Outline.of_shape(:cross, 4, 4).rows() == ".##. #### #### .##."
  expect Outline.of_shape(:courtyard, 4, 3).rows() == "#### #..# ####"
}

test "a T or a cross that's 3 squares across isn't a rectangle" {
  expect Outline.of_shape(:t, 3, 4).rows() == "### ### .#. .#."
  expect Outline.of_shape(:cross, 8, 3).rows() == "..####.. ######## ..####.."
}

test "a drawing loses its margins, and may have ragged lines" {
  expect Outline.parse("\n....\r\n  #\r\n. ###.\n\n").rows() == "#.. ###"
}

test "a drawing that isn't one building is refused" {
  expect Outline.parse(each("", " .\n")) fails :empty
  expect Outline.parse(each("#.#", "#.\n.#", "#\n\n#")) fails :in_pieces
  expect Outline.parse(each("##\n#x", "##\n\t#", "#\né")) fails :unknown_symbol(2)
}

test "a shape of at least 3 by 3 fills its box, and reads back from its drawing" {
  width = each(3..9)
  depth = each(3..9)
  outline = Outline.of_shape(each(Shape.all), width, depth)
  expect outline.width == width and outline.depth == depth
  expect Outline.parse(outline.rows().replace(" ", "\n")) == outline
}

// Merges each run of rows or columns that are alike, which leaves the form without its proportions.
fn Outline.form(self) -> Text {
  var rows = @rows().split(' ').list()
  rows.dedup()
  columns =
    List.filled_by(@width, x => x).filter(x => x == 0 or rows.any(row => row[x] != row[x - 1]))
  rows.map(row => columns.map(x => row[x..x + 1]).join("")).join(" ")
}

table form_of(shape: Shape) -> Str {
  :rectangle => "#"
  :l         => "#. ##"
  :t         => "### .#."
  :u         => "#.# ###"
  :h         => "#.# ### #.#"
  :cross     => ".#. ### .#."
  :courtyard => "### #.# ###"
}

test "a shape has the form and the size that were asked for, or is refused if the form can't fit" {
  (shape, width, depth) = (each(Shape.all), each(1..=12), each(1..=12))
  smallest = Outline.parse(form_of(shape).replace(" ", "\n"))
  fits = width >= smallest.width and depth >= smallest.depth
  outline = Outline.of_shape(shape, width, depth) catch OutlineError(_) {
    expect not fits
    return
  }

  expect (outline.form(), outline.width, outline.depth) == (form_of(shape), width, depth)
}
