// A single run's page, for a puzzle or a key. It's as large as it needs to be, while a book's are
// fitted to the paper by section.stet and spread.stet.
import markup
import ./building { Building }
import ./floor_plans
import ./frame { Frame }
import ./layout { Block, stack }
import ./lines { line }
import ./maze { Maze }
import ./plan { square_size }
import ./symbols { faint }
import ./wording { challenge, grade_and_seed }

const margin = 40

pub fn draw(title: Str, maze: Maze, seed: u64, take plans: Block, take footer: Block) -> Text {
  svg_file(title, stack([heading(title, maze, seed), plans, footer], 28))
}

pub fn svg_file(title: Str, body: Block) -> Text {
  width = body.width + 2 * margin
  height = body.height + 2 * margin
  Frame { width, height, margin, shown_size: ("{width}", "{height}"), title }.around(body.content)
}

fn heading(title: Str, maze: Maze, seed: u64) -> Block {
  top: List<Block> = [line(title, 30, is_bold: true), line(grade_and_seed(maze, seed), 14, faint)]
  stack(top + challenge(maze).map(sentence => line(sentence, 16)), 4)
}

// Lays out every floor. `background` gives what goes under that floor's walls and marks.
pub fn draw_plans(building: Building, labels: [Text], background: fn(Int) -> Html) -> Block {
  floors = floor_plans.gather(building, labels, background, entry => entry.draw_roomy())
  var panels = List<Block>()
  for index, floor in take floors {
    drawing = Block {
      width: building.outline.width * square_size,
      height: (building.outline.depth + 1) * square_size,  // The entrance's arrow is outdoors.
      content: take floor.plan,
    }

    name = line("Floor {index + 1}", 20, is_bold: true)
    stops = layout.flow(floor.elevators, drawing.width, 10, 0)
    panels.push(stack([stack([name, drawing], 8), stops], 0))
  }

  layout.rows(panels, columns_for(panels), 44, 24)
}

// Lets the plans be up to half again as wide as they're tall, in rows that are about equally full.
fn columns_for(panels: [Block]) -> Int {
  columns = max(1, (3 * panels.size * layout.tallest(panels) / (2 * layout.widest(panels))).isqrt())
  panels.size.ceil_div(panels.size.ceil_div(columns))
}
