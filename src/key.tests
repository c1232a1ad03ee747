import ./maze { judge }
import ./puzzle
import ./reader { Page, read_page }
import ./samples { Order, sound }

fn sample_key() -> Text { draw(judge(sound(), :easy), 1) }

test "the key lists the legs in order, by the shafts' letters" {
  listed =
    read_page(sample_key()).words.map(figure => figure.text()).filter(text => text.contains(": "))
  expect listed == [
    "Floor 1: entrance to elevator A",
    "Floor 3: elevator A to stair E",
    "Floor 2: stair E to stair C",
    "Floor 1: stair C to goal",
  ]
}

test "the key tints each wing, but not an elevator that goes past" {
  expect read_page(sample_key()).wings.size == 2 + 2 + 2
}

// The lines on the plans, in the order of the numbers that are on them.
fn numbered_legs(answer: Page) -> List<List<Place>> {
  badges = answer.marks_of([:number])
  List.filled_by(badges.size, index => {
    [numbered] =
      badges.filter(mark => mark.label == "{index + 1}") else panic("each number is used once")
    [leg] =
      answer.lines.filter(drawn => drawn.has(numbered.place)) else panic("a number is on one line")
    leg
  })
}

test "following the key's numbers walks the printed puzzle's one best route" (order: Order) {
  made = order.maze()
  printed = read_page(puzzle.draw(made, order.seed))
  answer = read_page(draw(made, order.seed))
  expect printed.lines.is_empty()
  expect answer.walls == printed.walls
  expect answer.marks().filter(mark => mark.symbol != :number) == printed.marks()
  expect Set.of(answer.marks().map(mark => mark.place)).size == answer.marks().size

  badges = answer.marks_of([:number])
  expect badges.size == answer.lines.size == made.floor_changes + 1
  expect printed.model().explore().best_routes() == [numbered_legs(answer).flat_map(leg => leg)]
}

test "each leg has one arrowhead, which points at its end" (order: Order) {
  answer = read_page(draw(order.maze(), order.seed))
  expect answer.arrowheads
    == Set.of(answer.lines.map(leg => (leg[leg.size - 2], leg[leg.size - 1])))
}

test "the list gives each leg's number, floor and ends, in bold on the goal's floor" (
  order: Order,
) {
  answer = read_page(draw(order.maze(), order.seed))
  goal = answer.marks_of([:goal])[0].place
  listed = answer.listed_legs()
  legs = numbered_legs(answer)
  expect listed.size == legs.size
  for index, leg in legs {
    (icon, caption) = listed[index]
    (from, to) = (leg[0], leg[leg.size - 1])
    expect icon.label() == "{index + 1}"
    expect caption.text() == "Floor {from.floor}: {name_of(from, answer)} to {name_of(to, answer)}"
    expect caption.is_bold == (from.floor == goal.floor)
  }
}

fn name_of(place: Place, page: Page) -> Text {
  mark = page.marks().first_where(mark => mark.place == place) else panic("a leg ends at a mark")
  match mark.symbol {
    :up | :down => "stair {mark.label}"
    :stop => "elevator {mark.label}"
    :goal => "goal"
    :number if mark.label == "1" => "entrance"
    :number | :skip | :entrance => panic("a leg can't end there")
  }
}

fn expect_a_tint_for_each_wing(answer: Page, order: Order) {
  indoors = order.outline().squares
  for index, wing in answer.wings {
    start = wing.places.keys()[0]
    on_foot = graph.reachable(
      [start],
      here => here.neighbors()
        .filter(next => indoors.has(next.square) and not answer.has_wall(here, next)),
    )
    expect wing.places == on_foot

    for other in answer.wings[..index].filter(
      other => other.places.keys()[0].floor == start.floor
    ) {
      expect wing.tint.distance(other.tint) >= 20
    }
  }

  tinted = answer.wings.flat_map(wing => wing.places.keys())
  skipped = answer.marks_of([:skip]).map(mark => mark.place)
  expect Set.of(tinted + skipped).size == tinted.size + skipped.size == order.floors * indoors.size
}

test "a tint fills just one wing, and no other wing on that floor looks like it" (order: Order) {
  expect_a_tint_for_each_wing(read_page(draw(order.maze(), order.seed)), order)
}

test "there are enough tints for a floor with the most wings" {
  order = Order { shape: :rectangle, width: 12, depth: 12, floors: 4, grade: :fiendish, seed: 1 }
  answer = read_page(draw(order.maze(), order.seed))
  expect Set.of(answer.wings.map(wing => wing.tint)).size == 7
  expect_a_tint_for_each_wing(answer, order)
}
