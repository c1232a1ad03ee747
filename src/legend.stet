// Explains the symbols, below a single run's puzzle or on a book's first page.
import ./entry { Entry }
import ./layout { Block, stack }
import ./lines { line }
import ./symbols { Mark, faint }

pub fn draw(has_elevators: Bool, width: Int) -> Block {
  var entries: List<Entry> = [
    Entry { icon: symbols.arrow, caption: "Entrance" },
    Entry { icon: symbols.star, caption: "Goal" },
    Entry { icon: Mark.up.draw(""), caption: "Stair, one floor up" },
    Entry { icon: Mark.down.draw(""), caption: "Stair, one floor down" },
  ]
  if has_elevators {
    entries.push(Entry { icon: Mark.stop.draw(""), caption: "Elevator stops here" })
    entries.push(Entry { icon: Mark.skip.draw(""), caption: "Elevator goes past" })
  }

  rules = [
    "A stair or an elevator keeps its letter and its square from plan to plan.",
    "Each flight of stairs is one floor change, and so is each ride, however far.",
  ]
  small_print = stack(rules.map(rule => line(rule, 14, faint)), 4)
  drawn = entries.map(entry => entry.draw_roomy())
  stack([layout.flow(drawn, max(width, small_print.width), 16, 6), small_print], 12)
}
