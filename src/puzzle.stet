// The page that the reader solves.
import markup
import ./building { Building }
import ./layout { Block, captioned, line, stack }
import ./maze { Maze }
import ./plan { square_size }
import ./shafts { Shaft }
import ./symbols { Mark, label_shafts }

pub const faint = "#667080"

pub fn draw(maze: Maze, seed: u64) -> Text {
  building = maze.building
  plans = draw_plans(building, label_shafts(building.shafts.all), _ => "")
  title = "A maze on {building.floors} floors"
  layout.svg_file(
    title,
    stack([heading(title, maze, seed), plans, legend(building, plans.width)], 28),
  )
}

pub fn heading(title: Str, maze: Maze, seed: u64) -> Block {
  goal = maze.building.goal.floor
  lines = [
    line(title, 30, is_bold: true),
    line("{maze.grade.name.upper_ascii()} · seed {seed}", 14, faint),
    line(
      "Reach the star on floor {goal}. The best route takes {maze.floor_changes} floor changes.",
      16,
    ),
    line("You'll have to leave floor {goal} and come back {times(maze.grade.detours)}.", 16),
  ]
  stack(lines, 4)
}

fn times(count: Int) -> Text {
  match count {
    1 => "once"
    2 => "twice"
    else => "{count} times"
  }
}

// Lays out every floor. `background` gives what goes under that floor's walls and marks.
pub fn draw_plans(building: Building, labels: [Text], background: fn(Int) -> Html) -> Block {
  var panels = List<Block>()
  for floor in 1..=building.floors {
    layers: List<Html> = [
      background(floor),
      plan.marks(building, floor, labels),
      plan.walls(building, floor),
    ]
    drawing = Block {
      width: building.outline.width * square_size,
      height: (building.outline.depth + 1) * square_size,  // The entrance's arrow is outdoors.
      content: "<g class='plan'>{layers}</g>",
    }

    name = line("Floor {floor}", 20, is_bold: true)
    stops = layout.flow(directory(building, floor, labels), drawing.width, 10, 0)
    panels.push(stack([stack([name, drawing], 8), stops], 0))
  }

  layout.rows(panels, columns_for(panels), 44, 24)
}

// Lets the plans be up to half again as wide as they're tall, in rows that are about equally full.
fn columns_for(panels: [Block]) -> Int {
  columns = max(1, (3 * panels.size * layout.tallest(panels) / (2 * layout.widest(panels))).isqrt())
  panels.size.ceil_div(panels.size.ceil_div(columns))
}

// Says where each elevator that stops on this floor goes.
fn directory(building: Building, floor: Int, labels: [Text]) -> List<Block> {
  shafts = building.shafts
  building.outline.squares
    .filter_map(square => shafts.find(square.on(floor)))
    .filter(index => Mark.of(shafts.all[index], floor) is :stop)
    .sorted_by(index => (labels[index].size, labels[index][..]))
    .map(
      index => captioned(Mark.stop.draw(labels[index]), line(other_stops(shafts.all[index], floor)))
    )
}

fn other_stops(elevator: Shaft, floor: Int) -> Text {
  "to " + elevator.stops.filter(stop => stop != floor).map(stop => "{stop}").join(" or ")
}

fn legend(building: Building, width: Int) -> Block {
  var entries: List<Block> = [
    captioned(symbols.arrow, line("Entrance")),
    captioned(symbols.star, line("Goal")),
    captioned(Mark.up.draw(""), line("Stair, one floor up")),
    captioned(Mark.down.draw(""), line("Stair, one floor down")),
  ]
  if building.shafts.all.any(shaft => not shaft.is_stair()) {
    entries.push(captioned(Mark.stop.draw(""), line("Elevator stops here")))
    entries.push(captioned(Mark.skip.draw(""), line("Elevator goes past")))
  }

  rules = [
    "A stair or an elevator keeps its letter and its square from plan to plan.",
    "Each flight of stairs is one floor change, and so is each ride, however far.",
  ]
  small_print = stack(rules.map(rule => line(rule, 14, faint)), 4)
  stack([layout.flow(entries, max(width, small_print.width), 16, 6), small_print], 12)
}
