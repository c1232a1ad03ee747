import ./entry { Entry }
import ./legend
import ./page { expect_all_visible }
import ./picture { Area, paint, paint_side_by_side, units_per_mm }
import ./puzzle
import ./reader { Page, read_open_book, read_page }
import ./samples { Order, rectangle }
import ./single_page

// Draws it as maze 3, from page 4 on, with its other half on page 9.
fn print(kind: Kind, made: Maze, seed: u64, paper: Paper) -> List<Text> {
  section = Section.fit(kind, made, seed, paper) else return []
  var svgs: List<Text> = [paper.draw_page(4, section.opening(3, 9))]
  if section.takes_two() { svgs.push(paper.draw_page(5, section.facing(3, 9))) }
  svgs
}

fn inset(area: Area, by: Int) -> Area {
  Area {
    left: area.left + by,
    top: area.top + by,
    right: area.right - by,
    bottom: area.bottom - by,
  }
}

// So no plan runs from one page to the other, either.
fn expect_only_number_in_margins(svg: Str, number: Int) {
  sheet = paint(svg)
  outside = sheet.figures[1..].filter(figure => {
    edge = if figure.stroke is none { 0 } else { figure.stroke_width / 2 }
    not inset(sheet.area, 15 * units_per_mm + edge).encloses(figure.area)
  })

  expect outside.map(figure => figure.text()) == ["{number}"]
}

// Each listed elevator, with the floor whose plan is the nearest above it or to its left.
fn elevator_lists(seen: Page, page_width: Int) -> List<Text> {
  listed = seen.entries().filter(((icon, _)) => icon.symbol is :stop and icon.label() != "")
  listed.map(((icon, caption)) => {
    at = icon.figure.area.center()
    index = seen.plans.find_last_where(area => area.left < at.x and area.top < at.y)
      else panic("a list follows a plan")
    expect seen.plans[index].left / page_width == at.x / page_width
    "floor {index + 1}: {icon.label()} {caption.text()}"
  })
}

fn leg_list(seen: Page) -> List<Text> {
  seen.listed_legs().map(((icon, caption)) => "{icon.label()} {caption.text()} {caption.is_bold}")
}

// Other tests hold a single run's pages to the rules, so a book's only have to show the same.
fn expect_same_as_single(seen: Page, page_width: Int, svg: Str) {
  single = read_page(svg)
  expect seen.walls == single.walls and seen.marks() == single.marks()
  expect (seen.lines, seen.arrowheads, seen.wings)
    == (single.lines, single.arrowheads, single.wings)
  expect elevator_lists(seen, page_width) == elevator_lists(single, Int.max_value())
  expect leg_list(seen) == leg_list(single)

  left_out = read_page(single_page.svg_file("", legend.draw(true, 0)))
  for words in single.words {
    expect seen.says(words.text()) != left_out.says(words.text())
  }
}

fn expect_ready_to_print(kind: Kind, made: Maze, seed: u64, paper: Paper) {
  (title, reference, least_mm, single) = match kind {
    :puzzle => ("Maze 3", "Key on page 9", 6, puzzle.draw(made, seed))
    :key => ("Key to maze 3", "Puzzle on page 9", 4, key.draw(made, seed))
  }

  svgs = print(kind, made, seed, paper)
  expect not svgs.is_empty()
  for index, svg in svgs { expect_only_number_in_margins(svg, 4 + index) }

  open = paint_side_by_side(svgs)
  seen = read_open_book(open)
  expect_all_visible(open, seen)
  expect_same_as_single(seen, open.area.right / svgs.size, single)
  expect least_mm * units_per_mm <= seen.pitch <= 10 * units_per_mm
  for text in [title, reference] {
    expect seen.words.count(words => words.text() == text) == svgs.size
  }

  // There are 72 points in 25.4 mm.
  expect seen.words.all(words => words.font_size * 720 >= 7 * 254 * units_per_mm)
}

test "a puzzle or a key is ready to print, and shows all that a single run's does" (
  kind: Kind,
  order: Order,
  paper: Paper,
) {
  set_time_limit(120s)
  expect_ready_to_print(kind, order.maze(), order.seed, paper)
}

test "a tiny, narrow, wide, deep or tall building is ready to print, with the longest seed" {
  set_time_limit(120s)
  (floors, width, depth) = each((3, 3, 3), (14, 2, 20), (3, 29, 3), (4, 11, 36), (40, 4, 4))
  seed = u64.max_value()
  made = rectangle(floors, width, depth, :easy, seed)
  for kind in Kind.all {
    for paper in Paper.all { expect_ready_to_print(kind, made, seed, paper) }
  }
}

test "ten fiendish floors of 12 by 12 are ready to print" {
  set_time_limit(120s)
  expect_ready_to_print(each(Kind.all), rectangle(10, 12, 12, :fiendish, 1), 1, each(Paper.all))
}

test "four floors of 12 by 12 take one page of A4, even with the longest lists" {
  // Their 28 wings have at most 31 shafts, and a route has at most one leg in each wing.
  made = rectangle(4, 12, 12, :fiendish, 1)
  elevator = Entry { icon: "", caption: "to 2 or 4" }.draw_snug()
  leg = Entry {
    icon: "",
    caption: "Floor 4: elevator AA to elevator AB",
    is_bold: true,
  }.draw_snug()

  kind = each(Kind.all)
  var matter = puzzle_matter(made)
  for edit floor in matter.floors { floor.elevators = List.filled_by(31, _ => elevator) }
  if kind is :key {
    matter.footer = draw_itinerary(List.filled_by(28, _ => leg), :a4)
  }

  expect spread.fit(matter, kind.smallest_square, room_on(:a4)) is some(fitted)
    and fitted.second is none
}

test "a puzzle whose plans leave no room for its lists doesn't fit" {
  // These leave 2 mm below floor 1, and 4 mm beside it.
  expect plans_fit(Dimensions { floors: 4, width: 14, depth: 39 }, :a4)
  expect print(:puzzle, rectangle(4, 14, 39, :fiendish, 1), 1, :a4) == []
}
