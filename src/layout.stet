// Arranges pieces of SVG on a page.
import markup
import ./symbols { placed }

// A drawing whose top left corner is at the origin.
pub data Block { width: Int, height: Int, content: Html }

pub fn nothing() -> Block { Block { width: 0, height: 0, content: "" } }

pub fn Block.enlarged(self, tenths: Int) -> Block {
  scale = "scale({tenths / 10}.{tenths % 10})"
  Block {
    width: (@width * tenths).ceil_div(10),
    height: (@height * tenths).ceil_div(10),
    content: "<g transform='{scale}'>{@content}</g>",
  }
}

pub fn Block.lowered(self, by: Int) -> Block {
  Block { width: @width, height: @height + by, content: placed(0, by, @content) }
}

pub fn widest(blocks: [Block]) -> Int { blocks.map(block => block.width).max() else 0 }

pub fn tallest(blocks: [Block]) -> Int { blocks.map(block => block.height).max() else 0 }

// Lays blocks out in reading order, in columns of equal width.
pub fn rows(blocks: [Block], columns: Int, gap: Int, row_gap: Int) -> Block {
  require columns >= 1

  if blocks.is_empty() { return nothing() }
  pitch = widest(blocks) + gap
  var drawn = List<Html>(), top = 0
  for row in blocks.chunks(columns) {
    for column, block in row { drawn.push(placed(column * pitch, top, block.content)) }
    top += tallest(row) + row_gap
  }

  Block {
    width: min(columns, blocks.size) * pitch - gap,
    height: top - row_gap,
    content: "{drawn}",
  }
}

pub fn stack(blocks: [Block], gap: Int) -> Block { rows(blocks, 1, 0, gap) }

pub fn beside(left: Block, right: Block, gap: Int) -> Block {
  Block {
    width: left.width + gap + right.width,
    height: max(left.height, right.height),
    content: "{left.content}{placed(left.width + gap, 0, right.content)}",
  }
}

// Uses as many columns as fit in the width, and at least one.
pub fn flow(blocks: [Block], width: Int, gap: Int, row_gap: Int) -> Block {
  rows(blocks, columns_that_fit(blocks, width, gap), gap, row_gap)
}

// Like `flow`, but fills each column before the next, as a newspaper does.
pub fn columns(blocks: [Block], width: Int, gap: Int) -> Block {
  require not blocks.is_empty()

  count = columns_that_fit(blocks, width, gap)
  rows(blocks.chunks(blocks.size.ceil_div(count)).map(column => stack(column, 0)), count, gap, 0)
}

fn columns_that_fit(blocks: [Block], width: Int, gap: Int) -> Int {
  max(1, (width + gap) / (widest(blocks) + gap))
}

test "each row is as tall as its tallest block, and each column as wide as the widest of all" {
  blocks =
    [(10, 5), (30, 8), (20, 2)].map(((width, height)) => Block { width, height, content: "" })
  laid = flow(blocks, each(64, 97), 4, 1)
  expect (laid.width, laid.height) == (64, 11)
  expect ["(0 0)", "(34 0)", "(0 9)"].all(corner => laid.content.text().contains(corner))
  expect flow(blocks, 1, 4, 1).height == 17
  expect columns(blocks, 64, 4).height == 13
  expect stack([], 9).height == 0
}
