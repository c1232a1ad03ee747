// What has to be true of a page, puzzle or key, for a person to be able to read it.
import ./key
import ./maze { Maze }
import ./picture { Area, Color, Figure, Picture, paint }
import ./puzzle
import ./reader { Page, read_page }
import ./samples { Order, rectangle }

fn expect_all_on_paper(picture: Picture) {
  [paper, ..] = picture.figures else panic("a page isn't blank")
  expect paper.area == picture.area and paper.fill?.brightness() == 255

  // A printer can't reach the very edge.
  printable = Area {
    left: 20,
    top: 20,
    right: paper.area.right - 20,
    bottom: paper.area.bottom - 20,
  }

  for figure in picture.figures[1..] { expect printable.encloses(figure.area) }
}

fn overlap(a: Area, b: Area) -> Bool { a.shares_columns(b) and a.shares_rows(b) }

fn expect_nothing_overlaps(page: Page) {
  var areas = page.grounds + page.words.map(words => words.area)
  for icon in page.icons {
    if page.place_of(icon) is some(place) {
      expect page.area_of(place).encloses(icon.figure.area)
    } else {
      areas.push(icon.figure.area)
    }
  }

  for index, area in areas {
    expect areas[..index].filter(other => overlap(area, other)) == []
  }

  expect Set.of(page.marks().map(mark => mark.place)).size == page.marks().size
}

// A tint has to go on first, and a trail has to go under the symbols on it.
fn expect_nothing_is_painted_over(picture: Picture) {
  for index, figure in picture.figures {
    is_trail = figure.fill is none and not figure.is_wall()
    if not figure.is_tint() and not is_trail { continue }
    under = picture.figures[1..index].filter(
      other => overlap(figure.area, other.area) and not other.is_tint()
    )
    if is_trail {
      expect under.all(other => other.form is not :words(_) or not crosses(figure, other.area))
    } else {
      expect under == []
    }
  }
}

fn crosses(trail: Figure, area: Area) -> Bool {
  trail.form is :lines(lines)
    and lines.any(line => line.any(point => area.encloses(Area.around([point]))))
}

fn stands_out(color: Color?, background: Color?, least: Int) -> Bool {
  (some(front), some(back)) = (color, background) else return false
  (front.brightness() - back.brightness()).abs() >= least
}

fn expect_contrast(picture: Picture, page: Page) {
  paper = picture.figures[0].fill
  for figure in picture.figures[1..] {
    if figure.is_tint() {
      expect stands_out(figure.fill, paper, 10) and not stands_out(figure.fill, paper, 40)
    } else if figure.form is not :words(_) {
      has_edge = figure.stroke_width > 0 and stands_out(figure.stroke, paper, 60)
      expect has_edge or stands_out(figure.fill, paper, 60)
    }
  }

  for words in page.words { expect stands_out(words.fill, paper, 100) }
  for icon in page.icons {
    if icon.lettering is some(letters) { expect stands_out(letters.fill, icon.figure.fill, 100) }
  }
}

pub fn expect_all_visible(picture: Picture, page: Page) {
  expect_all_on_paper(picture)
  expect_nothing_overlaps(page)
  expect_nothing_is_painted_over(picture)
  expect_contrast(picture, page)
}

fn expect_legible(made: Maze, seed: u64) {
  for svg in [puzzle.draw(made, seed), key.draw(made, seed)] {
    expect_all_visible(paint(svg), read_page(svg))
  }
}

test "a single run's puzzle and key are legible" (order: Order) {
  expect_legible(order.maze(), order.seed)
}

test "a tiny, narrow, shallow, wide or tall building's pages are legible, with the longest seed" {
  (floors, width, depth) = each((3, 3, 3), (4, 2, 20), (2, 20, 2), (3, 40, 6), (40, 5, 5))
  seed = u64.max_value()
  expect_legible(rectangle(floors, width, depth, :easy, seed), seed)
}
