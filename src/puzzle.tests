import ./reader { read_page }
import ./samples { Order }

test "the printed puzzle takes just the floor changes and detours that it states" (order: Order) {
  page = read_page(draw(order.maze(), order.seed))
  model = page.model()
  found = model.explore()
  changes = found.fewest_floor_changes() else panic("the puzzle has a solution")
  goal = model.goal.floor
  expect page.words.has(
    "Reach the star on floor {goal}. The best route takes {changes} floor changes."
  )

  expect found.fewest_comebacks() == Int(order.grade) + 1
  how_often = ["once", "twice", "3 times", "4 times"][Int(order.grade)]
  expect page.words.has("You'll have to leave floor {goal} and come back {how_often}.")

  skipped = page.marks_of(["skip"])
  expect skipped.all(mark => not found.reached.has(mark.place))
  expect found.reached.size + skipped.size == order.floors * order.outline().squares.size
}

test "a letter is on the same square of each plan that its shaft passes through" (order: Order) {
  page = read_page(draw(order.maze(), order.seed))
  expect Set.of(page.marks.map(mark => mark.place)).size == page.marks.size
  for _, marks in page.marks_of(["up", "down", "stop", "skip"]).group_by(mark => mark.label) {
    lowest = marks[0].place
    for above, mark in marks { expect mark.place == lowest.square.on(lowest.floor + above) }

    classes = marks.map(mark => mark.class).join(" ")
    is_elevator =
      classes.starts_with("stop") and classes.contains("skip") and classes.ends_with("stop")
    expect classes == "up down" or is_elevator
  }
}

test "each plan has its floor's number above it, and its elevators' stops below" (order: Order) {
  page = read_page(draw(order.maze(), order.seed))
  stops = page.marks_of(["stop"]).sorted_by(mark => (mark.label.size, mark.label[..]))
  var expected = ""
  for floor in 1..=order.floors {
    expected += "Floor {floor}|"
    for stop in stops.filter(mark => mark.place.floor == floor) {
      others = stops.filter(mark => mark.label == stop.label and mark != stop)
      expected += "{stop.label}|to {others.map(mark => "{mark.place.floor}").join(" or ")}|"
    }
  }

  expect page.words.join("|").contains("{expected}Entrance")
}
