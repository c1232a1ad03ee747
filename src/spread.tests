const two_pages = Room { width: 180 * mm, first_height: 240 * mm, second_height: 260 * mm }

fn blank(width: Int, height: Int) -> Block { Block { width, height, content: "" } }

fn matter_of(floors: Int, width: Int, depth: Int, elevators: Int = 0) -> Matter {
  Matter {
    dimensions: Dimensions { floors, width, depth },
    floors: List.filled_by(floors, _ => Floor {
      plan: "",
      elevators: List.filled_by(elevators, _ => blank(15 * mm, 4 * mm)),
    }),
  }
}

// The size of each plan's squares, in millimetres, with a bar between the pages.
fn sketch(matter: Matter) -> Text {
  spread = fit(matter, 60, two_pages) else return "none"
  var pages: List<Block> = [spread.first]
  if spread.second is some(page) { pages.push(page) }
  pages.map(page => scales_in(page)).join(" | ")
}

fn scales_in(page: Block) -> Text {
  page.content.text().split_text("scale(").list()[1..].map(rest => rest.cut(')').0).join(" ")
}

test "squares grow as far as there's room, up to 10 mm, but not onto a second page" {
  expect sketch(matter_of(2, 5, 5)) == "10.0 10.0"
  expect sketch(matter_of(2, 25, 5)) == "7.1 7.1"
  expect sketch(matter_of(4, 12, 12)) == "7.2 7.2 7.2 7.2"
}

test "what doesn't fit on one page is shared evenly between two" {
  expect sketch(matter_of(4, 20, 12)) == "8.9 8.9 | 8.9 8.9"
  expect sketch(matter_of(7, 20, 12)) == "none"
  expect sketch(matter_of(2, 30, 2)) == "none"
}

test "a footer may have the second page to itself" {
  matter = Matter { ..matter_of(2, 5, 5), footer: blank(100 * mm, 250 * mm) }
  expect sketch(matter) == "10.0 10.0 | "
}

test "lists move beside their plans to save a page, if there's room there" {
  expect sketch(matter_of(6, 11, 11, elevators: 15)) == "6.4 6.4 6.4 6.4 6.4 6.4"
  expect sketch(matter_of(6, 14, 11, elevators: 15)) == "6.2 6.2 | 6.2 6.2 6.2 6.2"
}

type FloorCount = Int where 2 <= it <= 9
type Side = Int where 1 <= it <= 45

test "plans_fit passes just the plans that would fit if they had no lists" (
  floors: FloorCount,
  width: Side,
  depth: Side,
) {
  matter = matter_of(floors, width, depth)
  expect plans_fit(matter.dimensions, 60, two_pages) == (sketch(matter) != "none")
}

test "a huge size doesn't fit" {
  huge = Int.max_value()
  (floors, width, depth) = each((huge, 5, 5), (2, huge, 5), (2, 5, huge))
  expect not plans_fit(Dimensions { floors, width, depth }, 60, two_pages)
}
