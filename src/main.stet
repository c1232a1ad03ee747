// floormaze [OPTIONS]
//
// Makes a maze on several floors, and prints or saves it as SVG, with a key if one is asked for.
// With --book, it saves the pages of a whole book of them.
import cli
import io
import sockets { Signals }
import ./book { Book }
import ./book_folder { FolderInUse }
import ./collection { NoNewMaze }
import ./key
import ./maker { Floors, NoMazeFound }
import ./maze { Grade }
import ./outline { Length, Outline, OutlineError, Shape }
import ./paging { FirstPage }
import ./pair
import ./paper { Paper }
import ./puzzle
import ./requests { ListError }
import ./same_file { SameFile, refuse_named_twice, refuse_printing_into }
import ./undoing { Stopped }

const default_floors = 4
const default_grade = Grade.medium
const default_side = 12

// Makes a maze that's spread over a building's floors, as SVG.
data Options {
  floors: Floors?,  // the building's height (4 by default)
  shape: Shape?,  // its outline, a rectangle by default
  width: Length?,  // squares from west to east (12 by default)
  depth: Length?,  // squares from north to south (12 by default)
  outline: cli.File?,  // an outline of your own, drawn with a # for each square
  grade: Grade?,  // leave the goal's floor and come back 1, 2, 3 or 4 times (medium by default)
  seed: u64?,  // makes the same maze again (a new one by default)
  out: cli.File?,  // where to save the puzzle, in place of printing it
  key: cli.File?,  // where to save the answer key
  book: cli.File?,  // a list of mazes for a book, with lines like 3 hard 4 courtyard 12 12
  pages: cli.File?,  // an empty or new folder for the book's pages
  paper: Paper?,  // the book's paper, a4 by default
  first_page: FirstPage?,  // the number of the book's first page, 1 by default
}
  where first_page is none or (book is not none and pages is not none),
    "--first-page needs --book and --pages",
    outline is none or (shape is none and width is none and depth is none),
    "--outline takes the place of --shape, --width and --depth",
    (book is none) == (pages is none), "--book and --pages need each other",
    paper is none or book is not none, "--paper needs --book and --pages",
    book is none
      or (floors is none
        and shape is none
        and width is none
        and depth is none
        and outline is none
        and grade is none
        and out is none
        and key is none), "--book goes only with --pages, --paper, --first-page and --seed"

Options is cli.Cli {
  shape as "--shape", grade as "--grade", out as "-o --out", paper as "--paper"
}

fn read_outline(options: Options) -> Outline {
  if options.outline is some(file) { return Outline.parse(io.read_text(file.path())) }
  shape = options.shape else Shape.rectangle
  Outline.of_shape(shape, options.width else default_side, options.depth else default_side)
}

fn choose_seed(options: Options) -> u64 { options.seed else u64(Random.below(maker.fresh_seeds)) }

fn make_single(options: Options) {
  // The puzzle is of the maze that the options ask for, and the key is of that same maze.
  claim before puzzle.draw(drawn, _) {
    drawn.grade == (options.grade else Grade.medium) and any read_outline(_) returned outline {
      drawn.building.has_form(outline, options.floors else 4)
    }
  }

  claim before key.draw(keyed, _) {
    any puzzle.draw(drawn, _) returned _ { identical(drawn, keyed) }
  }

  refuse_named_twice(options.outline, options.out)
  refuse_named_twice(options.outline, options.key)
  refuse_named_twice(options.out, options.key)
  if options.out is none {
    refuse_printing_into(options.outline, :printed_into)
    refuse_printing_into(options.key, :printed_into)
  }

  seed = choose_seed(options)
  (floors, grade) = (options.floors else default_floors, options.grade else default_grade)
  made = maker.make(read_outline(options), floors, grade, seed)
  svg = puzzle.draw(made, seed)
  if options.key is some(file) {
    pair.save(options.out?.path(), svg, file.path(), key.draw(made, seed))
  } else {
    io.save_or_print(options.out?.path(), add => add(svg))
  }

  io.print_error(
    "{made.grade.name} maze, seed {seed}: the best route takes {made.floor_changes} floor changes"
  )
}

fn make_book(list: Path, folder: Path, paper: Paper, seed: u64, first_page: FirstPage) {
  // Nothing is saved until the whole book is made, or printed until all of it is saved.
  claim before io.Folder.open_or_create(_) { book.Book.new returned _ }
  claim before book_folder.save(_, _) { book.Book.new returned _ }
  claim before io.write_stdout(_) { book_folder.save returned _ }
  claim never uses files except [
    files.read,
    io.Folder.open_to_edit,
    io.Folder.open_or_create,
    book_folder.save,
  ]
  claim before book_folder.save(saved, _) { saved.first_page() == first_page }

  // A byte that isn't UTF-8 is a stray symbol like any other.
  listed = requests.parse(io.read(list).utf8_lossy(), paper)
  found = book_folder.find_empty(folder)

  io.print_error("book seed {seed}")
  made = Book(listed, paper, seed, first_page)
  book_folder.save(made, found else io.Folder.open_or_create(folder))
  io.write_stdout(made.contents())
}

fn run(options: Options) {
  if options.book is some(list) and options.pages is some(folder) {
    refuse_printing_into(options.book, :list_printed_into)
    (paper, first_page) = (options.paper else Paper.a4, options.first_page else 1)
    make_book(list.path(), folder.path(), paper, choose_seed(options), first_page)
  } else {
    make_single(options)
  }
}

fn main() -> u8 {
  options = cli.read<Options>("floormaze") catch e { return cli.report(e) }
  run(options) catch failure {
    return match failure {
      NoMazeFound(_) => io.report(
        1,
        "floormaze: found no {options.grade else default_grade} maze in {maker.max_drafts} tries. Try a roomier outline or an easier grade",
      )
      NoNewMaze(e) => io.report(
        1,
        "floormaze: line {e.line}: {collection.max_misses} seeds in a row found no new maze. Try a roomier outline, an easier grade or a lower count",
      )
      ListError(e) => io.report(2, "floormaze: {e}")
      FolderInUse(e) =>
        io.report(2, "floormaze: the folder for --pages isn't empty: it has {e.name}")
      OutlineError(e) => io.report(2, "floormaze: {e}")
      SameFile(e) => io.report(2, "floormaze: {e.message}")
      io.Error(e) => io.report(3, "floormaze: {e}")
      Stopped(e) => {
        Signals.exit_with_signal(e.signal)
        e.signal.exit_code()
      }
    }
  }

  0
}
