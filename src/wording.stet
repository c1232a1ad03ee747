// What a heading says about its maze, in a single run or in a book.
import ./maze { Maze }

pub fn puzzle_title(maze: Maze) -> Text { "A maze on {maze.building.floors} floors" }

pub fn key_title(maze: Maze) -> Text { "Key to a maze on {maze.building.floors} floors" }

pub fn grade_and_seed(maze: Maze, seed: u64) -> Text {
  "{maze.grade.name.upper_ascii()} · seed {seed}"
}

pub fn challenge(maze: Maze) -> [Text; 2] {
  goal = maze.building.goal.floor
  [
    "Reach the star on floor {goal}. The best route takes {maze.floor_changes} floor changes.",
    "You'll have to leave floor {goal} and come back {times(maze.grade.detours)}.",
  ]
}

fn times(count: Int) -> Text {
  match count {
    1 => "once"
    2 => "twice"
    else => "{count} times"
  }
}
