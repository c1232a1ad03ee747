import ./reader { read_page }
import ./samples { Order }

test "the printed puzzle takes just the floor changes and detours that it states" (order: Order) {
  page = read_page(draw(order.maze(), order.seed))
  model = page.model()
  found = model.explore()
  changes = found.fewest_floor_changes() else panic("the puzzle has a solution")
  goal = model.goal.floor
  expect page.says("Reach the star on floor {goal}. The best route takes {changes} floor changes.")

  expect found.fewest_comebacks() == Int(order.grade) + 1
  how_often = ["once", "twice", "3 times", "4 times"][Int(order.grade)]
  expect page.says("You'll have to leave floor {goal} and come back {how_often}.")

  skipped = page.marks_of([:skip])
  expect skipped.all(mark => not found.reached.has(mark.place))
  expect found.reached.size + skipped.size == order.floors * order.outline().squares.size
}

test "a letter is on the same square of each plan that its shaft passes through" (order: Order) {
  page = read_page(draw(order.maze(), order.seed))
  expect Set.of(page.marks().map(mark => mark.place)).size == page.marks().size
  for _, marks in page.marks_of([:up, :down, :stop, :skip]).group_by(mark => mark.label) {
    lowest = marks[0].place
    for above, mark in marks { expect mark.place == lowest.square.on(lowest.floor + above) }

    symbols = marks.map(mark => mark.symbol.name).join(" ")
    is_elevator =
      symbols.starts_with("stop") and symbols.contains("skip") and symbols.ends_with("stop")
    expect symbols == "up down" or is_elevator
  }
}

test "each plan has its floor's number above it, and its elevators' stops below" (order: Order) {
  page = read_page(draw(order.maze(), order.seed))
  expect page.plans.size == order.floors

  var listed = List.filled_by(order.floors, _ => List<Text>())
  for (icon, caption) in page.entries().filter(((icon, _)) => icon.label() != "") {
    area = icon.figure.area
    above = page.plans.find_last_where(plan => plan.shares_columns(area) and plan.bottom < area.top)
    listed[above else panic("it's under a plan")].push(
      "{icon.symbol} {icon.label()} {caption.text()}"
    )
  }

  stops = page.marks_of([:stop]).sorted_by(mark => (mark.label.size, mark.label[..]))
  for floor in 1..=order.floors {
    expect listed[floor - 1] == stops.filter(mark => mark.place.floor == floor).map(stop => {
      others = stops.filter(mark => mark.label == stop.label and mark != stop)
      "stop {stop.label} to {others.map(mark => "{mark.place.floor}").join(" or ")}"
    })
  }
}
