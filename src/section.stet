// A puzzle or a key, as it's printed in a book.
import markup
import ./building { Building }
import ./floor_plans
import ./key { Answer }
import ./layout { Block, beside, stack }
import ./lines { line }
import ./maze { Maze }
import ./paper { Paper, mm, small_print }
import ./spread { Dimensions, Matter, Room, Spread }
import ./symbols { faint, label_shafts }
import ./wording

// A square's size is in tenths of a millimetre.
pub table Kind | title: Str    | reference: Str   | smallest_square: Int {
  puzzle       | "Maze"        | "Key on page"    | 60
  key          | "Key to maze" | "Puzzle on page" | 40
}

const title_size = 5 * mm
const text_size = 3 * mm
const heading_gap = 2 * mm

// It has been fitted to the paper, and only lacks the numbers that depend on the rest of the book.
pub type Section {
  kind: Kind,
  maze: ProofOnly<Maze>,
  seed: ProofOnly<u64>,
  paper: Paper,
  summary: Block,
  body: Spread,
}

pub spec fn Section.shows(self, kind: Kind, maze: Maze, seed: u64) -> Bool {
  @kind == kind and identical(@maze, maze) and @seed == seed
}

pub spec fn Section.is_other_half_of(self, other: Section) -> Bool {
  @kind != other.kind and identical(@maze, other.maze) and @seed == other.seed
}

// Returns none if two pages can't hold it.
pub fn Section.fit(kind: Kind, maze: Maze, seed: u64, paper: Paper) -> Section? {
  claim if result is some(section) { section.shows(kind, maze, seed) }

  (title, matter) = match kind {
    :puzzle => (wording.puzzle_title(maze), puzzle_matter(maze))
    :key => (wording.key_title(maze), key_matter(maze, paper))
  }

  summary = draw_summary(title, wording.grade_and_seed(maze, seed), wording.challenge(maze))
  Section {
    kind,
    maze: proof_only(maze),
    seed: proof_only(seed),
    paper,
    summary,
    body: try spread.fit(matter, kind.smallest_square, room_on(paper)),
  }
}

// A key's squares may be smaller, so its plans fit wherever the puzzle's do.
pub fn plans_fit(dimensions: Dimensions, paper: Paper) -> Bool {
  spread.plans_fit(dimensions, Kind.puzzle.smallest_square, room_on(paper))
}

pub fn Section.takes_two(self) -> Bool { @body.second is not none }

// `other_page` is where a puzzle's key is, or a key's puzzle.
pub fn Section.opening(self, maze_number: Int, other_page: Int) -> Block {
  headline = draw_headline(@kind, maze_number, other_page, @paper)
  stack([stack([headline, @summary], 0), @body.first], heading_gap)
}

pub fn Section.facing(self, maze_number: Int, other_page: Int) -> Block {
  second = @body.second else panic("only a section that takes two pages is given two")
  stack([draw_headline(@kind, maze_number, other_page, @paper), second], heading_gap)
}

// A heading is as tall whatever it says.
fn room_on(paper: Paper) -> Room {
  height = paper.inner_height() - draw_headline(:puzzle, 1, 1, paper).height - heading_gap
  Room {
    width: paper.inner_width(),
    first_height: height - draw_summary("", "", ["", ""]).height,
    second_height: height,
  }
}

fn draw_headline(kind: Kind, maze_number: Int, other_page: Int, paper: Paper) -> Block {
  title = line("{kind.title} {maze_number}", title_size, is_bold: true)
  reference = line("{kind.reference} {other_page}", text_size)
  gap = paper.inner_width() - title.width - reference.width
  beside(title, reference.lowered(title_size - text_size), gap)
}

fn draw_summary(title: Str, grade_and_seed: Str, challenge: [Text; 2]) -> Block {
  about = beside(line(title, text_size), line(grade_and_seed, text_size, faint), 2 * mm)
  stack([about, line(challenge[0], text_size), line(challenge[1], text_size)], 0)
}

fn puzzle_matter(maze: Maze) -> Matter {
  plans_of(maze.building, label_shafts(maze.building.shafts.all), _ => "")
}

fn key_matter(maze: Maze, paper: Paper) -> Matter {
  building = maze.building
  labels = label_shafts(building.shafts.all)
  answer = Answer(maze, labels)
  directions = answer.directions.map(entry => entry.draw_snug())
  Matter {
    ..plans_of(building, labels, floor => answer.background(building, floor)),
    footer: draw_itinerary(directions, paper),
  }
}

fn draw_itinerary(directions: [Block], paper: Paper) -> Block {
  legs = layout.columns(directions, paper.inner_width(), 3 * mm)
  stack([legs.lowered(2 * mm), line(key.note, small_print, faint)], mm)
}

fn plans_of(building: Building, labels: [Text], background: fn(Int) -> Html) -> Matter {
  floors = floor_plans.gather(building, labels, background, entry => entry.draw_snug())
  (width, depth) = (building.outline.width, building.outline.depth)
  Matter { dimensions: Dimensions { floors: building.floors, width, depth }, floors }
}
