// floormaze [OPTIONS]
//
// Makes a maze on several floors, and prints or saves it as SVG, with a key if one is asked for.
import cli
import io
import ./key
import ./maker { Floors, NoMazeFound }
import ./maze { Grade }
import ./outline { Length, Outline, OutlineError, Shape }
import ./puzzle

const default_side = 12

// Makes a maze that's spread over a building's floors, as SVG.
data Options {
  floors: Floors = 4,      // the building's height
  shape: Shape?,           // its outline, a rectangle by default
  width: Length?,          // squares from west to east (12 by default)
  depth: Length?,          // squares from north to south (12 by default)
  outline: cli.File?,      // an outline of your own, drawn with a # for each square
  grade: Grade = :medium,  // leave the goal's floor and come back 1, 2, 3 or 4 times
  seed: u64?,              // makes the same maze again (a new one by default)
  out: cli.File?,          // where to save the puzzle, in place of printing it
  key: cli.File?,          // where to save the answer key
}
  where outline is none or (shape is none and width is none and depth is none),
    "--outline takes the place of --shape, --width and --depth"

Options is cli.Cli { shape as "--shape", grade as "--grade", out as "-o --out" }

table SameFile | message: LogLine {
  named_twice  | "two options name the same file"
  printed_into | "standard output is the same file as --outline or --key"
}

fn read_outline(options: Options) -> Outline {
  if options.outline is some(file) { return Outline.parse(io.read_text(file.path())) }
  shape = options.shape else Shape.rectangle
  Outline.of_shape(shape, options.width else default_side, options.depth else default_side)
}

fn refuse_same_file(first: cli.File?, second: cli.File?) {
  (some(a), some(b)) = (first, second) else return
  if a.text() == b.text() or io.is_same_file(a.path(), b.path()) { fail SameFile.named_twice }
}

// Only a regular file can be spoiled. A terminal, say, may both give the outline and show the
// puzzle.
fn refuse_printing_into(option: cli.File?) {
  file = option else return
  if io.stat(file.path())?.kind == :file and io.is_same_file(file.path(), "/dev/stdout") {
    fail SameFile.printed_into
  }
}

fn run(options: Options) {
  // The puzzle is of the maze that the options ask for, and the key is of that same maze.
  claim before puzzle.draw(drawn, _) {
    drawn.grade == options.grade
      and any read_outline(_) returned outline { drawn.building.has_form(outline, options.floors) }
  }

  claim before key.draw(keyed, _) {
    any puzzle.draw(drawn, _) returned _ { identical(drawn, keyed) }
  }

  refuse_same_file(options.outline, options.out)
  refuse_same_file(options.outline, options.key)
  refuse_same_file(options.out, options.key)
  if options.out is none {
    refuse_printing_into(options.outline)
    refuse_printing_into(options.key)
  }

  seed = options.seed else u64(Random.below(maker.fresh_seeds))
  made = maker.make(read_outline(options), options.floors, options.grade, seed)
  io.save_or_print(options.out?.path(), add => add(puzzle.draw(made, seed)))
  if options.key is some(file) {
    // Two spellings of a new file's name can only be told to be the same once it exists.
    refuse_same_file(options.out, options.key)
    io.save_or_print(file.path(), add => add(key.draw(made, seed)))
  }

  io.print_error(
    "{made.grade.name} maze, seed {seed}: the best route takes {made.floor_changes} floor changes"
  )
}

fn main() -> u8 {
  options = cli.read<Options>("floormaze") catch e { return cli.report(e) }
  run(options) catch failure {
    return match failure {
      NoMazeFound(_) => io.report(
        1,
        "floormaze: found no {options.grade} maze in {maker.max_drafts} tries. Try a roomier outline or an easier grade",
      )
      OutlineError(e) => io.report(2, "floormaze: {e}")
      SameFile(e) => io.report(2, "floormaze: {e.message}")
      io.Error(e) => io.report(3, "floormaze: {e}")
    }
  }

  0
}
