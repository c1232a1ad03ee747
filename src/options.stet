// The command line, and what's used for each option that it leaves out.
import cli
import ./maker { Floors }
import ./maze { Grade }
import ./outline { Length, Outline, Shape }
import ./paging { FirstPage }
import ./paper { Paper }

const default_floors = 4
const default_shape = Shape.rectangle
const default_side = 12
const default_grade = Grade.medium
const default_paper = Paper.a4
const default_first_page = 1

// Without --seed, one is picked that's short enough to copy. In a book that's the book's own seed,
// and its mazes get longer ones from `collection.maze_seeds`.
const fresh_seeds = 1_000_000

// Makes a maze that's spread over a building's floors, as SVG.
pub data Options {
  floors: Floors?,  // the building's height (4 by default)
  shape: Shape?,  // its outline, a rectangle by default
  width: Length?,  // squares from west to east (12 by default)
  depth: Length?,  // squares from north to south (12 by default)
  outline: cli.File?,  // an outline of your own, drawn with a # for each square
  grade: Grade?,  // leave the goal's floor and come back 1, 2, 3 or 4 times (medium by default)
  seed: u64?,  // makes the same maze again (a new one by default)
  out: cli.File?,  // where to save the puzzle, in place of printing it
  key: cli.File?,  // where to save the answer key
  book: cli.File?,  // a list of mazes for a book, with lines like 3 hard 4 courtyard 12 12
  pages: cli.File?,  // an empty or new folder for the book's pages
  paper: Paper?,  // the book's paper, a4 by default
  first_page: FirstPage?,  // the number of the book's first page, 1 by default
}
  where first_page is none or (book is not none and pages is not none),
    "--first-page needs --book and --pages",
    outline is none or (shape is none and width is none and depth is none),
    "--outline takes the place of --shape, --width and --depth",
    (book is none) == (pages is none), "--book and --pages need each other",
    paper is none or book is not none, "--paper needs --book and --pages",
    book is none
      or (floors is none
        and shape is none
        and width is none
        and depth is none
        and outline is none
        and grade is none
        and out is none
        and key is none), "--book goes only with --pages, --paper, --first-page and --seed"

pub Options is cli.Cli {
  shape as "--shape", grade as "--grade", out as "-o --out", paper as "--paper"
}

pub fn Options.chosen_floors(self) -> Floors { @floors else default_floors }

pub fn Options.chosen_grade(self) -> Grade { @grade else default_grade }

pub fn Options.chosen_paper(self) -> Paper { @paper else default_paper }

pub fn Options.chosen_first_page(self) -> FirstPage { @first_page else default_first_page }

// The outline for a run with no --outline.
pub fn Options.shaped_outline(self) -> Outline {
  Outline.of_shape(@shape else default_shape, @width else default_side, @depth else default_side)
}

pub fn Options.pick_seed(self) -> u64 { @seed else u64(Random.below(fresh_seeds)) }
