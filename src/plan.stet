// Draws one floor, with the north-west corner of its box at the origin.
import markup
import ./building { Building }
import ./grid { Square }
import ./symbols { Mark, arrow, ink, placed, star }

pub const square_size = 30

// Turns a square's x or y into the coordinate of its center.
pub fn center(position: Int) -> Int { position * square_size + square_size / 2 }

pub fn on_square(square: Square, content: Html) -> Html {
  placed(center(square.x), center(square.y), content)
}

// `background` goes under the walls and marks.
pub fn draw(building: Building, floor: Int, labels: [Text], background: Html) -> Html {
  "<g class='plan'>{background}{marks(building, floor, labels)}{walls(building, floor)}</g>"
}

// Where the next square is, which corner of this one the wall starts from, and which way it runs.
table Side | east: Int | south: Int | corner_x: Int | corner_y: Int | direction: Str {
  top      | 0         | -1         | 0             | 0             | "h"
  left     | -1        | 0          | 0             | 0             | "v"
  bottom   | 0         | 1          | 0             | 1             | "h"
  right    | 1         | 0          | 1             | 0             | "v"
}

// Walls between wings look like any others, or the reader could ignore the corridors.
fn walls(building: Building, floor: Int) -> Html {
  var inner = "", outer = ""
  for square in building.outline.squares {
    place = square.on(floor)
    for side in Side.all {
      next = square.shifted(side.east, side.south)
      if not building.outline.squares.has(next) {
        is_front_door = side is :bottom and place == building.entrance
        if not is_front_door { outer.add(side.wall(square)) }
      } else if side is :bottom | :right and not building.is_open(place, next.on(floor)) {
        inner.add(side.wall(square))
      }
    }
  }

  """
    <g fill='none' stroke='{ink}' stroke-linecap='square'>
    <path class='walls' d='{inner}' stroke-width='2'/>
    <path class='walls' d='{outer}' stroke-width='4'/>
    </g>

    """
}

fn Side.wall(self, square: Square) -> Text {
  corner = square.shifted(@corner_x, @corner_y)
  "M{corner.x * square_size} {corner.y * square_size}{@direction}{square_size}"
}

// The shafts, the entrance and the goal.
fn marks(building: Building, floor: Int, labels: [Text]) -> Html {
  var drawn = List<Html>()
  for square in building.outline.squares {
    index = building.shafts.find(square.on(floor)) else continue
    drawn.push(on_square(square, Mark.of(building.shafts.all[index], floor).draw(labels[index])))
  }

  entrance = building.entrance
  if floor == entrance.floor { drawn.push(on_square(entrance.square.shifted(0, 1), arrow)) }
  if floor == building.goal.floor { drawn.push(on_square(building.goal.square, star)) }
  "{drawn}"
}
