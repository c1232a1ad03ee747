// The page that the reader solves.
import markup
import ./building { Building }
import ./entry { Entry }
import ./floor_plans
import ./layout { Block, stack }
import ./lines { line }
import ./maze { Maze }
import ./plan { square_size }
import ./symbols { Mark, label_shafts }

pub const faint = "#667080"

pub fn draw(maze: Maze, seed: u64) -> Text {
  building = maze.building
  plans = draw_plans(building, label_shafts(building.shafts.all), _ => "")
  has_elevators = building.shafts.all.any(shaft => not shaft.is_stair())
  layout.svg_file(
    title_of(maze),
    stack([heading(title_of(maze), maze, seed), plans, legend(has_elevators, plans.width)], 28),
  )
}

pub fn title_of(maze: Maze) -> Text { "A maze on {maze.building.floors} floors" }

pub fn heading(title: Str, maze: Maze, seed: u64) -> Block {
  top: List<Block> = [line(title, 30, is_bold: true), line(grade_and_seed(maze, seed), 14, faint)]
  stack(top + challenge(maze).map(sentence => line(sentence, 16)), 4)
}

pub fn grade_and_seed(maze: Maze, seed: u64) -> Text {
  "{maze.grade.name.upper_ascii()} · seed {seed}"
}

pub fn challenge(maze: Maze) -> [Text; 2] {
  goal = maze.building.goal.floor
  [
    "Reach the star on floor {goal}. The best route takes {maze.floor_changes} floor changes.",
    "You'll have to leave floor {goal} and come back {times(maze.grade.detours)}.",
  ]
}

fn times(count: Int) -> Text {
  match count {
    1 => "once"
    2 => "twice"
    else => "{count} times"
  }
}

// Lays out every floor. `background` gives what goes under that floor's walls and marks.
pub fn draw_plans(building: Building, labels: [Text], background: fn(Int) -> Html) -> Block {
  floors = floor_plans.gather(building, labels, background, entry => entry.draw_roomy())
  var panels = List<Block>()
  for index, floor in take floors {
    drawing = Block {
      width: building.outline.width * square_size,
      height: (building.outline.depth + 1) * square_size,  // The entrance's arrow is outdoors.
      content: take floor.plan,
    }

    name = line("Floor {index + 1}", 20, is_bold: true)
    stops = layout.flow(floor.elevators, drawing.width, 10, 0)
    panels.push(stack([stack([name, drawing], 8), stops], 0))
  }

  layout.rows(panels, columns_for(panels), 44, 24)
}

// Lets the plans be up to half again as wide as they're tall, in rows that are about equally full.
fn columns_for(panels: [Block]) -> Int {
  columns = max(1, (3 * panels.size * layout.tallest(panels) / (2 * layout.widest(panels))).isqrt())
  panels.size.ceil_div(panels.size.ceil_div(columns))
}

pub fn legend(has_elevators: Bool, width: Int) -> Block {
  var entries: List<Entry> = [
    Entry { icon: symbols.arrow, caption: "Entrance" },
    Entry { icon: symbols.star, caption: "Goal" },
    Entry { icon: Mark.up.draw(""), caption: "Stair, one floor up" },
    Entry { icon: Mark.down.draw(""), caption: "Stair, one floor down" },
  ]
  if has_elevators {
    entries.push(Entry { icon: Mark.stop.draw(""), caption: "Elevator stops here" })
    entries.push(Entry { icon: Mark.skip.draw(""), caption: "Elevator goes past" })
  }

  rules = [
    "A stair or an elevator keeps its letter and its square from plan to plan.",
    "Each flight of stairs is one floor change, and so is each ride, however far.",
  ]
  small_print = stack(rules.map(rule => line(rule, 14, faint)), 4)
  drawn = entries.map(entry => entry.draw_roomy())
  stack([layout.flow(drawn, max(width, small_print.width), 16, 6), small_print], 12)
}
