import ./key
import ./maker
import ./picture { paint, paint_side_by_side }
import ./reader { read_open_book, read_page }
import ./requests { parse }

fn words_on(svg: Str) -> List<Text> {
  paint(svg).figures.map(figure => figure.text()).filter(text => text != "")
}

fn number_after(prefix: Str, words: [Text]) -> Int {
  [number] =
    words.filter_map(text => text.strip_prefix(prefix)?.to_int()) else panic("it's said once")
  number
}

test "each maze's pages face each other, show what its seed makes, and refer to each other" {
  set_time_limit(120s)
  listed = parse("1 hard 3 l 8 8\n2 medium 5 t 23 12\n1 easy 2 rectangle 8 8", :a4)
  book = Book(listed, :a4, 1)
  svgs = List.filled_by(book.page_count(), index => book.draw_page(index + 1))
  words = svgs.map(svg => words_on(svg))
  numbers = List.filled_by(svgs.size, index => index + 1)

  var contents = ""
  for index, request in [listed[2], listed[1], listed[1], listed[0]] {
    puzzle_pages = numbers.filter(page => words[page - 1][0] == "Maze {index + 1}")
    key_pages = numbers.filter(page => words[page - 1][0] == "Key to maze {index + 1}")
    grade = request.grade.name
    seed = u64(number_after("{grade.upper_ascii()} · seed ", words[puzzle_pages[0] - 1]))
    made = maker.make(request.outline, request.floors, request.grade, seed)
    for (pages, svg) in [
      (puzzle_pages, puzzle.draw(made, seed)),
      (key_pages, key.draw(made, seed)),
    ] {
      seen = read_open_book(paint_side_by_side(pages.map(page => svgs[page - 1])))
      single = read_page(svg)
      expect (seen.walls, seen.marks(), seen.lines) == (single.walls, single.marks(), single.lines)
    }

    for page in puzzle_pages {
      expect number_after("Key on page ", words[page - 1]) == key_pages[0]
    }

    for page in key_pages {
      expect number_after("Puzzle on page ", words[page - 1]) == puzzle_pages[0]
    }

    spans = [puzzle_pages, key_pages].map(pages => pages.map(page => "{page}").join("-"))
    contents.add(
      "Maze {index + 1}: {grade}, {request.floors} floors, puzzle {spans[0]}, key {spans[1]}\n"
    )
  }

  expect book.contents() == "{contents}{svgs.size} pages\n" == """
    Maze 1: easy, 2 floors, puzzle 2, key 9
    Maze 2: medium, 5 floors, puzzle 4-5, key 10-11
    Maze 3: medium, 5 floors, puzzle 6-7, key 12-13
    Maze 4: hard, 3 floors, puzzle 8, key 14
    14 pages

    """
  expect words[2] == ["3"] and paint(svgs[2]).figures.size == 2
  for page in numbers { expect words[page - 1].last() == "{page}" }
}

test "page 1 says how to play, and has the whole legend" {
  paper = each(Paper.all)
  svg = Book(parse("1 easy 2 l 8 8", paper), paper, 1).draw_page(1)
  legend = layout.svg_file("", puzzle.legend(true, 0))
  expect words_on(svg)[0] == "How to play"
  expect words_on(legend).all(text => words_on(svg).has(text))
  expect read_page(svg).icons.map(icon => icon.symbol)
    == [:entrance, :goal, :up, :down, :stop, :skip]
}

test "a maze whose lists don't fit is blamed on its line" {
  listed = parse("\n1 fiendish 4 rectangle 14 39\n1 easy 2 l 8 8", :a4)
  expect Book(listed, :a4, 1) fails ListError.at(2, :too_large)
}
