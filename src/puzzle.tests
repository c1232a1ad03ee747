import ./grid { Place }
import ./picture { paint }
import ./reader { read_page }
import ./samples { Order }

test "the printed puzzle takes just the floor changes and detours that it states" (order: Order) {
  page = read_page(draw(order.maze(), order.seed))
  model = page.model()
  found = model.explore()
  changes = found.fewest_floor_changes() else panic("the puzzle has a solution")
  goal = model.goal.floor
  expect page.says("Reach the star on floor {goal}. The best route takes {changes} floor changes.")

  expect found.fewest_comebacks() == Int(order.grade) + 1
  how_often = ["once", "twice", "3 times", "4 times"][Int(order.grade)]
  expect page.says("You'll have to leave floor {goal} and come back {how_often}.")

  skipped = page.marks_of([:skip])
  expect skipped.all(mark => not found.reached.has(mark.place))
  expect found.reached.size + skipped.size == order.floors * order.outline().squares.size
}

test "a letter is on the same square of each plan that its shaft passes through" (order: Order) {
  page = read_page(draw(order.maze(), order.seed))
  expect Set.of(page.marks().map(mark => mark.place)).size == page.marks().size
  for _, marks in page.marks_of([:up, :down, :stop, :skip]).group_by(mark => mark.label) {
    lowest = marks[0].place
    for above, mark in marks { expect mark.place == lowest.square.on(lowest.floor + above) }

    symbols = marks.map(mark => mark.symbol.name).join(" ")
    is_elevator =
      symbols.starts_with("stop") and symbols.contains("skip") and symbols.ends_with("stop")
    expect symbols == "up down" or is_elevator
  }
}

test "each plan has its floor's number above it, and its elevators' stops below" (order: Order) {
  page = read_page(draw(order.maze(), order.seed))
  expect page.plans.size == order.floors

  var listed = List.filled_by(order.floors, _ => List<Text>())
  for (icon, caption) in page.entries().filter(((icon, _)) => icon.label() != "") {
    area = icon.figure.area
    above = page.plans.find_last_where(plan => plan.shares_columns(area) and plan.bottom < area.top)
    listed[above else panic("it's under a plan")].push(
      "{icon.symbol} {icon.label()} {caption.text()}"
    )
  }

  stops = page.marks_of([:stop]).sorted_by(mark => (mark.label.size, mark.label[..]))
  for floor in 1..=order.floors {
    expect listed[floor - 1] == stops.filter(mark => mark.place.floor == floor).map(stop => {
      others = stops.filter(mark => mark.label == stop.label and mark != stop)
      "stop {stop.label} to {others.map(mark => "{mark.place.floor}").join(" or ")}"
    })
  }
}

test "the legend explains each kind of symbol that's on the plans" (order: Order) {
  page = read_page(draw(order.maze(), order.seed))
  legend = page.entries().filter(((icon, _)) => icon.label() == "")
  meanings: List<Text> = [
    "entrance: Entrance",
    "goal: Goal",
    "up: Stair, one floor up",
    "down: Stair, one floor down",
    "stop: Elevator stops here",
    "skip: Elevator goes past",
  ]
  expect legend.map(((icon, caption)) => "{icon.symbol}: {caption.text()}")
    == meanings[..if order.floors > 2 { 6 } else { 4 }]
  for icon in page.icons {
    expect legend.any(
      ((sample, _)) => sample.symbol == icon.symbol and sample.figure.fill == icon.figure.fill
    )
  }
}

test "the heading gives the height, the grade and the seed" {
  order = Order { shape: :l, width: 8, depth: 8, floors: 3, grade: :hard, seed: 41 }
  page = read_page(draw(order.maze(), order.seed))
  expect page.says("A maze on 3 floors") and page.says("HARD · seed 41")
}

test "every plan has the outline that was asked for, with one gap, in floor 1's south wall" (
  order: Order,
) {
  page = read_page(draw(order.maze(), order.seed))
  indoors = order.outline().squares
  var gaps = List<Place>()
  for floor in 1..=order.floors {
    for square in indoors {
      here = square.on(floor)
      gaps += here.neighbors()
        .filter(next => not indoors.has(next.square) and not page.has_wall(here, next))
    }
  }

  expect gaps == page.marks_of([:entrance]).map(arrow => arrow.place)
  expect gaps[0].floor == 1 and gaps[0].square.y == order.depth
  expect page.walls.all(((a, b)) => indoors.has(a.square) or indoors.has(b.square))
}

test "a landing is drawn with one door, and an elevator that goes past with none" (order: Order) {
  page = read_page(draw(order.maze(), order.seed))
  for mark in page.marks_of([:up, :down, :stop, :skip]) {
    doors = mark.place.neighbors().count(next => not page.has_wall(mark.place, next))
    expect doors == if mark.symbol is :skip { 0 } else { 1 }
  }
}

test "nothing in the puzzle gives away the wings or the route" (order: Order) {
  svg = draw(order.maze(), order.seed)
  page = read_page(svg)
  expect page.wings == [] and page.lines == [] and page.arrowheads.is_empty()

  // There's one style for the outer wall, and one for all the others.
  walls = paint(svg).figures.filter(figure => figure.is_wall())
  expect Set.of(walls.map(wall => (wall.stroke, wall.stroke_width))).size == 2

  // The letters go by position, with the elevators first.
  bottoms = page.marks_of([:up, :stop]).group_by(mark => mark.label).map((_, marks) => marks[0])
  expect bottoms.sorted_by(mark => (mark.label.size, mark.label[..])) == bottoms.sorted_by(
    mark => (mark.symbol is :up, mark.place.floor, mark.place.square.y, mark.place.square.x)
  )
}
