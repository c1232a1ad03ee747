import random
import ./key
import ./maker
import ./picture { paint, paint_side_by_side }
import ./puzzle
import ./reader { read_open_book, read_page }
import ./requests { ListError, parse }
import ./section { Kind }
import ./single_page

fn words_on(svg: Str) -> List<Text> {
  paint(svg).figures.map(figure => figure.text()).filter(text => text != "")
}

fn number_after(prefix: Str, words: [Text]) -> Int {
  [number] =
    words.filter_map(text => text.strip_prefix(prefix)?.to_int()) else panic("it's said once")
  number
}

// Reads the pages back, compares them with single runs and with the contents, and returns the book.
fn checked_book(first_page: FirstPage) -> Book {
  listed = parse("1 hard 3 l 8 8\n2 medium 5 t 23 12\n1 easy 2 rectangle 8 8", :a4)
  book = Book(listed, :a4, 1, first_page)
  numbers = List.filled_by(book.page_count(), index => first_page + index)
  svgs = Map.of(numbers, page => (page, book.draw_page(page)))
  words = Map.of(numbers, page => (page, words_on(svgs[page])))

  var contents = ""
  for index, request in [listed[2], listed[1], listed[1], listed[0]] {
    puzzle_pages = numbers.filter(page => words[page][0] == "Maze {index + 1}")
    key_pages = numbers.filter(page => words[page][0] == "Key to maze {index + 1}")
    grade = request.grade.name
    seed = u64(number_after("{grade.upper_ascii()} · seed ", words[puzzle_pages[0]]))
    made = maker.make(request.outline, request.floors, request.grade, seed)
    for (pages, svg) in [
      (puzzle_pages, puzzle.draw(made, seed)),
      (key_pages, key.draw(made, seed)),
    ] {
      expect pages.all(page => page / 2 == pages[0] / 2)
      seen = read_open_book(paint_side_by_side(pages.map(page => svgs[page])))
      single = read_page(svg)
      expect (seen.walls, seen.marks(), seen.lines) == (single.walls, single.marks(), single.lines)
    }

    for page in puzzle_pages {
      expect number_after("Key on page ", words[page]) == key_pages[0]
    }

    for page in key_pages {
      expect number_after("Puzzle on page ", words[page]) == puzzle_pages[0]
    }

    spans = [puzzle_pages, key_pages].map(pages => pages.map(page => "{page}").join("-"))
    contents.add(
      "Maze {index + 1}: {grade}, {request.floors} floors, puzzle {spans[0]}, key {spans[1]}\n"
    )
  }

  expect book.contents() == "{contents}{svgs.size} pages\n"
  expect words[first_page][0] == "How to play"
  for page in numbers { expect words[page].last() == "{page}" }
  book
}

fn expect_blank(book: Book, page: Int) {
  svg = book.draw_page(page)
  expect words_on(svg) == ["{page}"] and paint(svg).figures.size == 2
}

test "each maze's pages face each other, show what its seed makes, and refer to each other" {
  set_time_limit(120s)
  book = checked_book(1)
  expect book.contents() == """
    Maze 1: easy, 2 floors, puzzle 2, key 9
    Maze 2: medium, 5 floors, puzzle 4-5, key 10-11
    Maze 3: medium, 5 floors, puzzle 6-7, key 12-13
    Maze 4: hard, 3 floors, puzzle 8, key 14
    14 pages

    """
  expect_blank(book, 3)
}

test "pages face and refer to each other from an odd first page, with numbers that run past 9999" {
  set_time_limit(120s)
  book = checked_book(9995)
  expect book.contents() == """
    Maze 1: easy, 2 floors, puzzle 9996, key 10003
    Maze 2: medium, 5 floors, puzzle 9998-9999, key 10004-10005
    Maze 3: medium, 5 floors, puzzle 10000-10001, key 10006-10007
    Maze 4: hard, 3 floors, puzzle 10002, key 10008
    14 pages

    """
  expect_blank(book, 9997)
}

test "pages face and refer to each other from an even first page that needs no blank one" {
  set_time_limit(120s)
  expect checked_book(4).contents() == """
    Maze 1: easy, 2 floors, puzzle 5, key 11
    Maze 2: medium, 5 floors, puzzle 6-7, key 12-13
    Maze 3: medium, 5 floors, puzzle 8-9, key 14-15
    Maze 4: hard, 3 floors, puzzle 10, key 16
    13 pages

    """
}

fn mazes_in(book: Book) -> List<Text> { book.picks.map(pick => puzzle.draw(pick.maze, pick.seed)) }

test "the first page changes neither the mazes nor their order" (seed: u64, first_page: FirstPage) {
  set_time_limit(120s)
  listed = parse("1 medium 3 rectangle 5 5\n2 easy 2 rectangle 4 4", :a4)
  expect mazes_in(Book(listed, :a4, seed, first_page)) == mazes_in(Book(listed, :a4, seed))
}

test "page 1 says how to play, and has the whole legend" {
  paper = each(Paper.all)
  svg = Book(parse("1 easy 2 l 8 8", paper), paper, 1).draw_page(1)
  whole_legend = single_page.svg_file("", legend.draw(true, 0))
  expect words_on(svg)[0] == "How to play"
  expect words_on(whole_legend).all(text => words_on(svg).has(text))
  expect read_page(svg).icons.map(icon => icon.symbol)
    == [:entrance, :goal, :up, :down, :stop, :skip]
}

test "a maze whose lists don't fit is blamed on its line" {
  listed = parse("\n1 fiendish 4 rectangle 14 39\n1 easy 2 l 8 8", :a4)
  expect Book(listed, :a4, 1) fails ListError.at(2, :too_large)
}

fn fits(request: Request, seed: u64, paper: Paper) -> Bool {
  made = maker.make(request.outline, request.floors, request.grade, seed)
  Kind.all.all(kind => Section.fit(kind, made, seed, paper) is not none)
}

// About half of these lines' mazes are too large, and they're too roomy for a repeat.
test "a book has the first of its seeds' mazes that fit, whichever don't" {
  set_time_limit(120s)
  listed = parse("3 {each("medium", "hard")} 20 rectangle 8 8", :a4)
  book_seed = u64(each(1, 2))
  var rng = random.new(book_seed), fitting = List<u64>()
  while fitting.size < 3 {
    seed = u64(rng.below(collection.maze_seeds))
    if fits(listed[0], seed, :a4) { fitting.push(seed) }
  }

  expect Book(listed, :a4, book_seed).picks.map(pick => pick.seed).sorted() == fitting.sorted()
}
