// floormaze [OPTIONS]
//
// Makes a maze on several floors, and prints or saves it as SVG, with a key if one is asked for.
// With --book, it saves the pages of a whole book of them.
import cli
import io
import sockets { Signals }
import ./book { Book }
import ./book_folder { FolderInUse }
import ./collection { NoNewMaze }
import ./key
import ./maker { NoMazeFound }
import ./maze { Grade, Maze }
import ./options { Options }
import ./outline { Outline, OutlineError }
import ./paging { FirstPage }
import ./pair
import ./paper { Paper }
import ./puzzle
import ./requests { ListError }
import ./same_file { SameFile }
import ./undoing { Stopped }

fn read_outline(options: Options) -> Outline {
  file = options.outline else return options.shaped_outline()
  Outline.parse(io.read_text(file.path()))
}

fn make_single(options: Options, seed: u64) {
  // The puzzle is of the maze that the options ask for, and the key is of that same maze.
  claim before puzzle.draw(drawn, _) {
    drawn.grade == (options.grade else Grade.medium) and any read_outline(_) returned outline {
      drawn.building.has_form(outline, options.floors else 4)
    }
  }

  claim before key.draw(keyed, _) {
    any puzzle.draw(drawn, _) returned _ { identical(drawn, keyed) }
  }

  made = maker.make(read_outline(options), options.chosen_floors(), options.chosen_grade(), seed)
  save_single(made, seed, options.out?.path(), options.key?.path())
  io.print_error(
    "{made.grade.name} maze, seed {seed}: the best route takes {made.floor_changes} floor changes"
  )
}

// With no `out`, the puzzle is printed.
fn save_single(made: Maze, seed: u64, out: Path?, key_path: Path?) {
  svg = puzzle.draw(made, seed)
  if key_path is some(path) {
    pair.save(out, svg, path, key.draw(made, seed))
  } else {
    io.save_or_print(out, add => add(svg))
  }
}

fn make_book(list: Path, folder: Path, paper: Paper, seed: u64, first_page: FirstPage) {
  // Nothing is saved until the whole book is made, or printed until all of it is saved.
  claim before io.Folder.open_or_create(_) { book.Book.new returned _ }
  claim before book_folder.save(_, _) { book.Book.new returned _ }
  claim before io.write_stdout(_) { book_folder.save returned _ }
  claim never uses files except [
    files.read,
    io.Folder.open_to_edit,
    io.Folder.open_or_create,
    book_folder.save,
  ]
  claim before book_folder.save(saved, _) { saved.first_page() == first_page }

  // A byte that isn't UTF-8 is a stray symbol like any other.
  listed = requests.parse(io.read(list).utf8_lossy(), paper)
  found = book_folder.find_empty(folder)

  io.print_error("book seed {seed}")
  made = Book(listed, paper, seed, first_page)
  book_folder.save(made, found else io.Folder.open_or_create(folder))
  io.write_stdout(made.contents())
}

fn run(options: Options) {
  same_file.refuse_in(options)
  seed = options.pick_seed()
  if options.book is some(list) and options.pages is some(folder) {
    make_book(list.path(), folder.path(), options.chosen_paper(), seed, options.chosen_first_page())
  } else {
    make_single(options, seed)
  }
}

fn main() -> u8 {
  options = cli.read<Options>("floormaze") catch e { return cli.report(e) }
  run(options) catch failure {
    return match failure {
      NoMazeFound(_) => io.report(
        1,
        "floormaze: found no {options.chosen_grade()} maze in {maker.max_drafts} tries. Try a roomier outline or an easier grade",
      )
      NoNewMaze(e) => io.report(
        1,
        "floormaze: line {e.line}: {collection.max_misses} seeds in a row found no new maze. Try a roomier outline, an easier grade or a lower count",
      )
      ListError(e) => io.report(2, "floormaze: {e}")
      FolderInUse(e) =>
        io.report(2, "floormaze: the folder for --pages isn't empty: it has {e.name}")
      OutlineError(e) => io.report(2, "floormaze: {e}")
      SameFile(e) => io.report(2, "floormaze: {e.message}")
      io.Error(e) => io.report(3, "floormaze: {e}")
      Stopped(e) => {
        Signals.exit_with_signal(e.signal)
        e.signal.exit_code()
      }
    }
  }

  0
}
