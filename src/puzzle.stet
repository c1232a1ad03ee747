// The page that the reader solves.
import ./legend
import ./maze { Maze }
import ./single_page
import ./symbols { label_shafts }
import ./wording

pub fn draw(maze: Maze, seed: u64) -> Text {
  building = maze.building
  plans = single_page.draw_plans(building, label_shafts(building.shafts.all), _ => "")
  has_elevators = building.shafts.all.any(shaft => not shaft.is_stair())
  footer = legend.draw(has_elevators, plans.width)
  single_page.draw(wording.puzzle_title(maze), maze, seed, plans, footer)
}
