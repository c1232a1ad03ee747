import ./search { survey }

fn stair(x: Int, y: Int) -> Shaft { Shaft { square: Square { x, y }, stops: [1, 2] } }

test "a shaft may not cut a corridor, block a door or overlap another" {
  var rng = random.new(1)
  var draft = Draft(Outline.parse("###\n###\n.#.\n.#."), 2, 1, edit rng)
  expect draft.entrance == Square { x: 1, y: 3 }.on(1)
  expect not draft.has_room_for(stair(1, each(1, 2, 3)))
  expect draft.has_room_for(stair(0, 0)) and draft.has_room_for(stair(1, 0))

  draft.add_shaft(stair(0, 0), edit rng)
  doorstep = draft.wings[1].doorsteps[0]
  expect not draft.has_room_for(stair(0, 0))
  expect not draft.has_room_for(stair(doorstep.x, doorstep.y))
}

test "corridors reach every square that shafts leave, however many there are" (seed: u64) {
  var rng = random.new(seed)
  var draft = Draft(Outline.of_shape(:rectangle, 9, 9), 2, 1, edit rng)
  for _ in 0..30 {
    shaft = stair(rng.below(9), rng.below(7))  // This leaves the last row free for the goal.
    if draft.has_room_for(shaft) { draft.add_shaft(shaft, edit rng) }
  }

  building = draft.finish(1, edit rng) else panic("there's room for the goal")
  expect survey(building, :floor_changes).fewest.size == 2 * 81
  expect building.passages.size == 2 * 80
  expect building.goal.floor == 2 and building.shafts.find(building.goal) is none
}

test "wings with no door become part of one that has a door" (seed: u64) {
  var rng = random.new(seed)
  draft = Draft(Outline.of_shape(:rectangle, 9, 9), 1, 3, edit rng)
  var carved = Map<Place, Int>()
  passages = draft.carve(draft.wing_at[draft.entrance], draft.entrance, edit carved, edit rng)
  expect carved.size == 81 and passages.size == 80
}

test "the goal isn't put on a doorstep" {
  var rng = random.new(1)
  draft = Draft(Outline.parse("#"), 1, 1, edit rng)
  expect draft.finish(0, edit rng) is none
}
