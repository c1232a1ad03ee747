import ./maze { judge }
import ./samples { one_detour, shaft, with_shaft }

fn sample_key() -> Text {
  building = with_shaft(with_shaft(one_detour(), shaft(0, [2, 3])), shaft(5, [2, 3]))
  draw(judge(building, :easy), 1)
}

test "the key lists the legs in order, by the shafts' letters" {
  listed = sample_key().split('>').map(rest => rest.cut('<').0).filter(text => text.contains(": "))
  expect listed == [
    "Floor 1: entrance to elevator A",
    "Floor 3: elevator A to stair C",
    "Floor 2: stair C to stair D",
    "Floor 3: stair D to goal",
  ]
}

test "the key tints each wing, but not an elevator that goes past" {
  expect sample_key().count("class='wing'") == 1 + 3 + 2
}
