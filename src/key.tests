import ./maze { judge }
import ./reader { read_page }
import ./samples { Order, sound }

fn sample_key() -> Text { draw(judge(sound(), :easy), 1) }

test "the key lists the legs in order, by the shafts' letters" {
  listed =
    read_page(sample_key()).words.map(figure => figure.text()).filter(text => text.contains(": "))
  expect listed == [
    "Floor 1: entrance to elevator A",
    "Floor 3: elevator A to stair E",
    "Floor 2: stair E to stair C",
    "Floor 1: stair C to goal",
  ]
}

test "the key tints each wing, but not an elevator that goes past" {
  expect read_page(sample_key()).wings.size == 2 + 2 + 2
}

test "following the key's numbers walks the printed puzzle's one best route" (order: Order) {
  made = order.maze()
  printed = read_page(puzzle.draw(made, order.seed))
  answer = read_page(draw(made, order.seed))
  expect printed.lines.is_empty()
  expect answer.walls == printed.walls
  expect answer.marks().filter(mark => mark.symbol != :number) == printed.marks()
  expect Set.of(answer.marks().map(mark => mark.place)).size == answer.marks().size

  badges = answer.marks_of([:number])
  expect badges.size == answer.lines.size == made.floor_changes + 1
  var walked = List<Place>()
  for number in 1..=badges.size {
    [numbered] =
      badges.filter(mark => mark.label == "{number}") else panic("each number is used once")
    [leg] =
      answer.lines.filter(drawn => drawn.has(numbered.place)) else panic("a number is on one line")
    walked += leg
  }

  expect printed.model().explore().best_routes() == [walked]
}
