// What has to be true of a page, puzzle or key, for a person to be able to read it.
import ./key
import ./maker
import ./maze { Maze }
import ./outline { Outline }
import ./picture { Area, paint }
import ./puzzle
import ./samples { Order }

fn expect_all_on_paper(svg: Str) {
  picture = paint(svg)
  [paper, ..] = picture.figures else panic("a page isn't blank")
  expect paper.area == picture.area and paper.fill?.brightness() == 255

  // A printer can't reach the very edge.
  printable = Area {
    left: 20,
    top: 20,
    right: paper.area.right - 20,
    bottom: paper.area.bottom - 20,
  }

  for figure in picture.figures[1..] { expect printable.encloses(figure.area) }
}

fn expect_legible(made: Maze, seed: u64) {
  for svg in [puzzle.draw(made, seed), key.draw(made, seed)] { expect_all_on_paper(svg) }
}

test "both pages are legible" (order: Order) { expect_legible(order.maze(), order.seed) }

test "so are those of a tiny, narrow, shallow, wide or tall building, with the longest seed" {
  (width, depth, floors) = each((3, 3, 3), (2, 20, 4), (20, 2, 2), (40, 6, 3), (5, 5, 40))
  seed = u64.max_value()
  expect_legible(maker.make(Outline.of_shape(:rectangle, width, depth), floors, :easy, seed), seed)
}
