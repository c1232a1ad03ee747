import graph
import ./outline { Outline, Shape }
import ./search { survey }

type Floors = Int where 2 <= it <= 9

test "every proposed shaft stops on its own floor, and stays in the building" (
  floors: Floors,
  seed: u64,
) {
  var rng = random.new(seed)
  floor = rng.between(1, floors)
  proposed = stops_to_try(floor, floors, edit rng)
  expect not proposed.is_empty()
  for stops in proposed {
    expect are_valid_stops(stops) and stops.has(floor) and stops.all(stop => stop <= floors)
  }
}

test "a wing's depth is its fewest floor changes, even after loops are added" {
  var rng = random.new(each(0..10))
  var draft = Draft(Outline.of_shape(:rectangle, 10, 10), 5, 4, edit rng)
  tree = Tree.grow(edit draft, edit rng)
  tree.add_loops(5, edit draft, edit rng)
  goal = tree.choose_goal(draft, 1) else panic("some wing needs a detour")
  building = draft.finish(goal, edit rng) else panic("there's room for the goal")

  fewest = survey(building, :floor_changes).fewest
  for id, branch in tree.branches {
    wing = draft.wings[id]
    expect fewest[wing.doorsteps[0].on(wing.floor)] == branch.depth
  }
}

test "no goal has as many detours as its floor has wings" {
  var rng = random.new(1)
  var draft = Draft(Outline.of_shape(:rectangle, 10, 10), 4, 3, edit rng)
  tree = Tree.grow(edit draft, edit rng)
  expect tree.choose_goal(draft, 3) is none
}

test "no passage joins two wings that have doors" (floors: Floors, seed: u64) {
  var rng = random.new(seed)
  var draft = Draft(Outline.of_shape(:rectangle, 7, 7), floors, 4, edit rng)
  _ = Tree.grow(edit draft, edit rng)
  building = draft.finish(draft.wing_at[draft.entrance], edit rng) else return

  for id, wing in draft.wings {
    door = wing.doorsteps.first() else continue
    on_foot = graph.reachable(
      [door.on(wing.floor)],
      from => from.neighbors().filter(to => building.is_open(from, to)),
    )
    entered = on_foot.map(place => draft.wing_at[place])
    expect entered.all(other => other == id or draft.wings[other].doorsteps.is_empty())
  }
}

type Side = Int where 3 <= it <= 8
type TowerFloors = Int where 21 <= it <= 40
type WingCount = Int where 2 <= it <= 5

test "in a tower, all of a floor can be reached if any of it can" (
  shape: Shape,
  width: Side,
  depth: Side,
  floors: TowerFloors,
  wings: WingCount,
  seed: u64,
) {
  var rng = random.new(seed)
  outline = Outline.of_shape(shape, width, depth)
  var draft = Draft(outline, floors, wings, edit rng)
  Tree.grow(edit draft, edit rng).add_loops(floors, edit draft, edit rng)
  building = draft.finish(draft.wing_at[draft.entrance], edit rng) else return

  reached = survey(building, :floor_changes).fewest
  for floor in Set.of(reached.keys().map(place => place.floor)) {
    places = outline.squares.map(square => square.on(floor))
    expect places.filter(place => not reached.has(place) and not building.shafts.skip(place)) == []
  }
}
