// The answer key: the plans with their wings tinted, and the best route in numbered legs.
import graph
import markup
import ./building { Building }
import ./entry { Entry }
import ./grid { Place }
import ./layout { stack }
import ./lines { line }
import ./maze { Leg, Maze }
import ./plan { center, on_square, square_size }
import ./single_page
import ./symbols { faint, label_shafts, lettering }
import ./wording

const route_color = "#a01a8c"

// There's one for each wing on a fiendish floor.
const tints: List<Text> = [
  "#dcebfa", "#e0f3d8", "#fdf3cf", "#ebe0f7", "#fde2d3", "#d3f1ee", "#fbe1ec",
]

pub const note = "Each tint is a sealed wing. The legs in bold are on the goal's floor."

pub fn draw(maze: Maze, seed: u64) -> Text {
  building = maze.building
  labels = label_shafts(building.shafts.all)
  answer = Answer(maze, labels)
  plans = single_page.draw_plans(building, labels, floor => answer.background(building, floor))
  directions = answer.directions.map(entry => entry.draw_roomy())
  itinerary = stack([layout.columns(directions, plans.width, 16), line(note, 14, faint)], 12)
  single_page.draw(wording.key_title(maze), maze, seed, plans, itinerary)
}

// What a key adds to its puzzle: the trails on each floor, and a list of the legs.
pub type Answer { trails: List<List<Html>>, pub readonly directions: List<Entry> }

pub fn Answer.new(maze: Maze, labels: [Text]) -> Answer {
  building = maze.building
  var trails = List.filled_by(building.floors, _ => List<Html>()), directions = List<Entry>()
  for index, leg in maze.legs() {
    trails[leg.start().floor - 1].push(trail(leg, index + 1))
    directions.push(Entry {
      icon: badge(index + 1),
      caption: describe(leg, building, labels),
      is_bold: leg.start().floor == building.goal.floor,
    })
  }

  Answer { trails, directions }
}

pub fn Answer.background(self, building: Building, floor: Int) -> Html {
  "{tinted_wings(building, floor)}{@trails[floor - 1]}"
}

fn describe(leg: Leg, building: Building, labels: [Text]) -> Text {
  from = landmark(leg.start(), building, labels)
  to = landmark(leg.end(), building, labels)
  "Floor {leg.start().floor}: {from} to {to}"
}

fn landmark(place: Place, building: Building, labels: [Text]) -> Text {
  if place == building.entrance { return "entrance" }
  if place == building.goal { return "goal" }
  index = building.shafts.find(place) else panic("any other end of a leg is a landing")
  kind = if building.shafts.all[index].is_stair() { "stair" } else { "elevator" }
  "{kind} {labels[index]}"
}

fn badge(number: Int) -> Html {
  "<g class='number'><circle r='10' fill='{route_color}'/>{lettering("{number}", "#ffffff")}</g>"
}

// A leg's line, with its number on the first square that has no mark, and an arrowhead just short
// of the end.
fn trail(leg: Leg, number: Int) -> Html {
  squares = leg.places.map(place => place.square)
  points = squares.map(square => "{center(square.x)},{center(square.y)}").join(" ")
  [.., near, end] = squares else panic("a leg's ends are different squares")
  numbered = if number == 1 { squares[0] } else { squares[1] }
  angle = if end.y == near.y { 90 - 90 * (end.x - near.x) } else { 90 * (end.y - near.y) }
  turn = "rotate({angle})"
  arrowhead: Html = "<path d='M10 -7L20 0L10 7Z' transform='{turn}' fill='{route_color}'/>"
  """
    <polyline class='leg' points='{points}' fill='none' stroke='{route_color}' stroke-width='4' stroke-linejoin='round'/>
    {on_square(near, arrowhead)}{on_square(numbered, badge(number))}
    """
}

// The wings are found from the walls, so the tints show what's really sealed.
fn tinted_wings(building: Building, floor: Int) -> Html {
  var tinted = Set<Place>(), wings = List<Html>()
  for square in building.outline.squares {
    start = square.on(floor)
    if tinted.has(start) or building.shafts.skip(start) { continue }

    wing =
      graph.reachable([start], from => from.neighbors().filter(to => building.is_open(from, to)))
    area = wing.map(place => tile(place)).join("")
    wings.push("<path class='wing' d='{area}' fill='{tints[wings.size % tints.size]}'/>\n")
    tinted.add_all(wing)
  }

  "{wings}"
}

fn tile(place: Place) -> Text {
  size = square_size
  "M{place.square.x * size} {place.square.y * size}h{size}v{size}h-{size}z"
}
