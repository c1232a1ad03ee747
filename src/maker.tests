import ./model { Model, comebacks }
import ./samples { Order }

fn model_of(building: Building) -> Model {
  var links = building.passages.keys()
  for shaft in building.shafts.all {
    for i, high in shaft.stops {
      for low in shaft.stops[..i] { links.push((shaft.square.on(low), shaft.square.on(high))) }
    }
  }

  Model { links, entrance: building.entrance, goal: building.goal }
}

fn expect_as_stated(made: Maze) {
  floors = made.building.floors
  found = model_of(made.building).explore()
  expect found.fewest_floor_changes() == made.floor_changes
  expect found.best_routes() == [made.route]
  expect found.fewest_comebacks() == Int(made.grade) + 1
  expect comebacks(made.route) == Int(made.grade) + 1

  shafts = made.building.shafts.all
  skipped = shafts.sum(shaft => shaft.top() - shaft.bottom() + 1 - shaft.stops.size)
  expect found.reached.size + skipped == floors * made.building.outline.squares.size
  expect shafts.any(shaft => shaft.is_stair())
  expect (skipped > 0) == (floors > 2)
  expect shafts.all(shaft => shaft.stops.size <= 3)

  // The best route takes a stair, and an elevator too if the building has any.
  taken =
    made.route.filter_map(place => shafts.first_where(shaft => shaft.landings().has(place))?.stops)
  expect taken.any(stops => stops.size == 2 and stops[1] == stops[0] + 1)
  expect taken.any(stops => stops[stops.size - 1] > stops[0] + 1) == (floors > 2)
}

test "a maze is what it says it is, to a solver that tries every way" (order: Order) {
  expect_as_stated(order.maze())
}

test "a maze is as stated in a cramped building, where some wings have no room for a shaft" {
  cramped = Outline.of_shape(:rectangle, 4, 4)
  expect_as_stated(make(cramped, each(2, 3, 8), each(Grade.easy, Grade.medium), u64(each(0..8))))
}

test "a maze is as stated in a tower that's taller than any elevator" {
  expect_as_stated(make(Outline.of_shape(:rectangle, 8, 8), 14, each(Grade.all), 1))
}

test "a slender tower gets a maze" {
  expect make(Outline.of_shape(:rectangle, 4, 4), 100, :medium, 1).building.floors == 100
}

test "the seed decides the maze" {
  footprint = Outline.of_shape(:rectangle, 8, 8)
  expect make(footprint, 3, :medium, 1).building == make(footprint, 3, :medium, 1).building
  expect make(footprint, 3, :medium, 1).route != make(footprint, 3, :medium, 2).route
}

test "some drafts have a shortcut, and just those are rejected for one" {
  var shortcuts = 0
  for seed in 0..300 {  // Only a few drafts in a hundred have one.
    var rng = random.new(seed)
    building = propose(Outline.of_shape(:rectangle, 9, 9), 4, :medium, edit rng) else continue
    if model_of(building).explore().solutions.any(route => comebacks(route) < 2) {
      expect judge(building, :medium) fails :shortcut
      shortcuts += 1
    } else {
      expect judge(building, :medium).building == building
    }
  }

  expect shortcuts > 0
}

test "the longest of the first three buildings that earn the grade is used" {
  footprint = Outline.of_shape(:rectangle, 8, 8)
  var winners = Set<Int>()
  for seed in 0..12 {
    var earned = List<Maze>(), number = 0
    while earned.size < 3 {
      var rng = random.stream(u64(seed), number)
      number += 1
      building = propose(footprint, 4, :medium, edit rng) else continue
      earned.push(judge(building, :medium) catch Rejection(_) { continue })
    }

    made = make(footprint, 4, :medium, u64(seed))
    expect earned.all(other => other.floor_changes <= made.floor_changes)
    winners.add(earned.find(made) else panic("it's one of the three"))
  }

  expect winners.size == 3
}

test "a building with no room for a maze gets none" {
  cramped = Outline.parse(each("#", "##", "##\n##"))
  expect make(cramped, 3, each(Grade.all), 1) fails NoMazeFound {}
}
