// These tests run the real main on a simulated machine.
import sim
import server/scenarios {
  CommandResult, HostProcess, check_concurrent, main_host, read_file, run_command, start_command,
  write_file,
}
import ./command { book_command, files_in, page_name, pages_of, refusal, with_files }
import ./picture { paint }
import ./samples { drawing, short_list }

test "it prints the maze that the options describe" with scenarios {
  made = maker.make(Outline.of_shape(:l, 9, 8), 3, :easy, 5)
  with_files([], () => {
    expect run_command("--floors 3 --shape l --width 9 --depth 8 --grade easy --seed 5")
      == CommandResult {
        stdout: puzzle.draw(made, 5),
        stderr: "easy maze, seed 5: the best route takes {made.floor_changes} floor changes\n",
      }
  })
}

test "it reads an outline, and saves the puzzle" with scenarios {
  made = maker.make(Outline.parse(drawing), 4, :medium, 5)
  with_files([("outline", drawing)], () => {
    result = run_command("--outline outline --seed 5 --out maze.svg")
    expect result.exit_code == 0 and result.stdout == ""
    expect read_file("maze.svg") == puzzle.draw(made, 5)
  })
}

test "the seed that it reports makes the same maze again" with scenarios {
  with_files([], () => {
    first = run_command("")
    seed = (first.stderr.cut_text("seed ").1 else panic("it reports a seed")).cut(':').0
    expect run_command("--seed {seed}") == first
  })
}

test "it says why it can't make a maze, and saves nothing" with scenarios {
  with_files([("outline", drawing), ("typo", "##\n#x")], () => {
    expect run_command("--width 2 --depth 1 -o maze.svg")
      == refusal(1, "found no medium maze in 1000 tries. Try a roomier outline or an easier grade")
    expect run_command("--outline typo -o maze.svg")
      == refusal(2, "line 2 of the outline may have only #, periods and spaces")
    expect run_command("--outline x -o maze.svg") == refusal(3, "\"x\": no such file or folder")
    expect read_file("maze.svg") is none
  })
}

test "it refuses options that make no sense" with scenarios {
  arguments = each(
    "--floors 1",
    "--width 0",
    "--depth -3",
    "--seed -1",
    "--grade x",
    "--outline outline --width 9",
  )
  with_files([("outline", drawing)], () => {
    result = run_command(arguments)
    expect result.exit_code == 2 and result.stdout == ""
    expect result.stderr.contains(arguments.cut(' ').0)
  })
}

test "it won't save over the outline" with scenarios {
  with_files([("outline", drawing)], () => {
    expect run_command("--outline outline -o ./outline")
      == refusal(2, "two options name the same file")
    expect read_file("outline") == drawing
  })
}

test "it saves the key to the maze that it prints" with scenarios {
  made = maker.make(Outline.parse(drawing), 4, :medium, 5)
  with_files([("outline", drawing)], () => {
    expect run_command("--outline outline --seed 5 --key key.svg").stdout == puzzle.draw(made, 5)
    expect read_file("key.svg") == key.draw(made, 5)
  })
}

test "it won't save the key over the puzzle or the outline" with scenarios {
  with_files([("outline", drawing)], () => {
    for name in ["./outline", "maze.svg", "./maze.svg"] {
      expect run_command("--outline outline --seed 5 -o maze.svg --key {name}")
        == refusal(2, "two options name the same file")
    }

    expect files_in(".") == Map.of_pairs([("outline", drawing)])
  })
}

test "by default it makes a medium maze on four floors of 12 by 12" with scenarios {
  made = maker.make(Outline.of_shape(:rectangle, 12, 12), 4, :medium, 5)
  with_files([], () => {
    expect run_command("--seed 5").stdout == puzzle.draw(made, 5)
  })
}

test "it refuses a size that's too small for the shape" with scenarios {
  with_files([], () => {
    expect run_command("--shape u --width 2 --depth 30 --grade easy --seed 1 -o maze.svg")
      == refusal(2, "--shape u has to be at least 3 squares wide and 2 deep")
    expect read_file("maze.svg") is none
  })
}

test "it saves each page of the book on the paper that's asked for, and prints the contents"
    with scenarios {
  (option, paper) =
    each(("", Paper.a4), (" --paper a4", Paper.a4), (" --paper letter", Paper.letter))
  made = Book(requests.parse(short_list, paper), paper, 5)
  with_files([("list", short_list)], () => {
    expect run_command("{book_command} --seed 5{option}")
      == CommandResult { stdout: made.contents(), stderr: "book seed 5\n" }
    expect files_in("book") == pages_of(made, first: 1, count: 5)
  })
}

test "the seed that it reports makes the same book again, and another doesn't" with scenarios {
  with_files([("list", short_list)], () => {
    seed = run_command(book_command).stderr.trim().trim_prefix("book seed ")
    expect run_command("--book list --pages again --seed {seed}").exit_code == 0
    expect run_command("--book list --pages other --seed 1{seed}").exit_code == 0
    expect files_in("again") == files_in("book") and files_in("other") != files_in("book")
  })
}

test "the book's options need each other, and mix with no old one but the seed" with scenarios {
  old_options = [
    "--floors 4", "--shape l", "--width 9", "--depth 9", "--outline list", "--grade medium", "-o x",
    "--key x",
  ]
  partial: List<Text> = [
    "--book list",
    "--pages book",
    "--paper a4",
    "--book list --paper a4",
    "--pages book --paper a4",
  ]
  with_files([("list", short_list)], () => {
    for arguments in partial + old_options.map(option => "{book_command} {option}") {
      result = run_command(arguments)
      expect result.exit_code == 2 and result.stdout == "" and result.stderr.contains("--book")
    }

    expect run_command("{book_command} --paper a5").exit_code == 2
    expect files_in("book").is_empty()
  })
}

test "a list that's empty, missing or not text is refused" with scenarios {
  with_files([("list", "\n")], () => {
    expect run_command(book_command) == refusal(2, "the list has no mazes")
    expect run_command("--book x --pages book") == refusal(3, "\"x\": no such file or folder")
    write_file("list", concat(["1 easy 2 outline\n##", [0xb7]]))
    expect run_command(book_command) == refusal(
      2,
      "line 2: a drawing may have only #, periods and spaces, and ends at a blank line",
    )
  })
}

fn expect_contents(list: Str, options: Str, contents: Str, first_page: Int = 1) {
  with_files([("list", list)], () => {
    result = run_command("{book_command} {options}")
    expect result.exit_code == 0 and result.stdout == "{contents}\n"
    saved = files_in("book")
    expect contents.ends_with("\n{saved.size} pages")
    for number in first_page..first_page + saved.size { expect saved.has(page_name(number)) }
  })
}

fn expect_no_book(list: Str, exit_code: u8, line: Int) {
  with_files([("list", list)], () => {
    result = run_command("{book_command} --seed 1")
    expect result.exit_code == exit_code and result.stderr.contains("line {line}:")
    expect result.stdout == "" and files_in("book").is_empty()
  })
}

test "easy mazes come first, and four floors of 12 by 12 take one page" with scenarios {
  list = "2 fiendish 4 rectangle 12 12\n\n3 easy 3 l 10 10\n"
  expect_contents(
    list,
    "--seed 1",
    """
      Maze 1: easy, 3 floors, puzzle 2, key 7
      Maze 2: easy, 3 floors, puzzle 3, key 8
      Maze 3: easy, 3 floors, puzzle 4, key 9
      Maze 4: fiendish, 4 floors, puzzle 5, key 10
      Maze 5: fiendish, 4 floors, puzzle 6, key 11
      11 pages
      """,
  )
}

test "a blank page goes before two that wouldn't face each other" with scenarios {
  list = "1 hard 3 u 9 9\n2 medium 4 rectangle 20 12\n1 easy 2 rectangle 8 8\n"
  expect_contents(
    list,
    "--seed 2",
    """
      Maze 1: easy, 2 floors, puzzle 2, key 9
      Maze 2: medium, 4 floors, puzzle 4-5, key 10
      Maze 3: medium, 4 floors, puzzle 6-7, key 11
      Maze 4: hard, 3 floors, puzzle 8, key 12
      12 pages
      """,
  )
}

test "a book on letter paper has a drawn outline among its shapes" with scenarios {
  list = "1 easy 5 rectangle 8 8\n1 easy 2 outline\n..######\n..######\n##########\n##########\n#####\n#####\n\n1 medium 3 courtyard 9 9\n"
  expect_contents(
    list,
    "--seed 3 --paper letter",
    """
      Maze 1: easy, 2 floors, puzzle 2, key 5
      Maze 2: easy, 5 floors, puzzle 3, key 6
      Maze 3: medium, 3 floors, puzzle 4, key 7
      7 pages
      """,
  )
}

test "a cramped building gets all of its mazes, though some seeds find none" with scenarios {
  list = "8 medium 4 rectangle 3 3\n"
  expect_contents(
    list,
    "--seed 4",
    """
      Maze 1: medium, 4 floors, puzzle 2, key 10
      Maze 2: medium, 4 floors, puzzle 3, key 11
      Maze 3: medium, 4 floors, puzzle 4, key 12
      Maze 4: medium, 4 floors, puzzle 5, key 13
      Maze 5: medium, 4 floors, puzzle 6, key 14
      Maze 6: medium, 4 floors, puzzle 7, key 15
      Maze 7: medium, 4 floors, puzzle 8, key 16
      Maze 8: medium, 4 floors, puzzle 9, key 17
      17 pages
      """,
  )
}

test "a line that gets no maze is named" with scenarios {
  expect_no_book("2 easy 3 rectangle 8 8\n1 fiendish 2 rectangle 2 2\n", exit_code: 1, line: 2)
}

test "so is one whose plans are too large" with scenarios {
  expect_no_book("1 easy 3 rectangle 8 8\n\n1 easy 4 rectangle 120 12\n", exit_code: 2, line: 3)
}

test "a stray symbol is found before any maze is tried" with scenarios {
  expect_no_book(
    "1 fiendish 2 rectangle 2 2\n1 easy 3 outline\n######\n###x##\n######\n",
    exit_code: 2,
    line: 4,
  )
}

test "so are plans that are too large" with scenarios {
  expect_no_book("1 fiendish 2 rectangle 2 2\n1 easy 13 rectangle 12 12\n", exit_code: 2, line: 2)
}

test "a book on pages 5 to 15 has 11 pages" with scenarios {
  expect_contents(
    "2 fiendish 4 rectangle 12 12\n\n3 easy 3 l 10 10\n",
    "--seed 1 --first-page 5",
    """
      Maze 1: easy, 3 floors, puzzle 6, key 11
      Maze 2: easy, 3 floors, puzzle 7, key 12
      Maze 3: easy, 3 floors, puzzle 8, key 13
      Maze 4: fiendish, 4 floors, puzzle 9, key 14
      Maze 5: fiendish, 4 floors, puzzle 10, key 15
      11 pages
      """,
    first_page: 5,
  )
}

test "a book may start on an even page" with scenarios {
  expect_contents(
    "1 medium 3 courtyard 9 9\n1 easy 2 rectangle 8 8\n",
    "--seed 3 --paper letter --first-page 4",
    """
      Maze 1: easy, 2 floors, puzzle 5, key 7
      Maze 2: medium, 3 floors, puzzle 6, key 8
      5 pages
      """,
    first_page: 4,
  )
}

test "an odd first page keeps the blank page where it was" with scenarios {
  expect_contents(
    "1 hard 3 u 9 9\n2 medium 4 rectangle 20 12\n1 easy 2 rectangle 8 8\n",
    "--seed 2 --first-page 7",
    """
      Maze 1: easy, 2 floors, puzzle 8, key 15
      Maze 2: medium, 4 floors, puzzle 10-11, key 16
      Maze 3: medium, 4 floors, puzzle 12-13, key 17
      Maze 4: hard, 3 floors, puzzle 14, key 18
      12 pages
      """,
    first_page: 7,
  )
}

test "a book may be told to start on page 1" with scenarios {
  expect_contents(
    "1 easy 2 rectangle 8 8\n",
    "--seed 1 --first-page 1",
    """
      Maze 1: easy, 2 floors, puzzle 2, key 3
      3 pages
      """,
    first_page: 1,
  )
}

test "page numbers may run past 9999" with scenarios {
  expect_contents(
    "1 easy 2 rectangle 8 8\n",
    "--seed 1 --first-page 9999",
    """
      Maze 1: easy, 2 floors, puzzle 10000, key 10001
      3 pages
      """,
    first_page: 9999,
  )
}

test "an even first page adds a blank one where two wouldn't face each other" with scenarios {
  expect_contents(
    "1 medium 4 rectangle 20 12\n",
    "--seed 2 --first-page 4",
    """
      Maze 1: medium, 4 floors, puzzle 6-7, key 8
      5 pages
      """,
    first_page: 4,
  )
}

test "each file is named for the number that's printed on its page" with scenarios {
  first_page = each(1, 4, 5, 998, 9999)
  made = Book(requests.parse(short_list, :a4), :a4, 5, first_page)
  with_files([("list", short_list)], () => {
    expect run_command("{book_command} --seed 5 --first-page {first_page}").exit_code == 0
    saved = files_in("book")
    expect saved == pages_of(made, first_page, count: 5)
    for number in first_page..first_page + 5 {
      expect paint(saved[page_name(number)]).figures.last()?.text() == "{number}"
    }
  })
}

test "a first page that's out of range, or has no book, is refused by name" with scenarios {
  values = ["0", "10000", "-1", "2.5", "v", "99999999999999999999", ""]
  without_book: List<Text> = [
    "--seed 1",
    "--book list",
    "--pages book",
    "--paper a4",
    "-o maze.svg",
    "--outline list --width 9",
  ]
  with_files([("list", short_list)], () => {
    for value in values {
      result = run_command("{book_command} --seed 1 --first-page {value}")
      expect result.exit_code == 2 and result.stdout == ""
      expect result.stderr.contains("--first-page")
    }

    for options in without_book {
      for value in [1, 5] {
        expect run_command("{options} --first-page {value}")
          == refusal(2, "--first-page needs --book and --pages (see --help)")
      }
    }

    expect files_in("book").is_empty() and read_file("maze.svg") is none
    expect run_command("--help").stdout.contains("--first-page N")
  })
}

test "one crowded maze doesn't lose the book" with scenarios {
  set_time_limit(120s)
  expect_contents(
    "10 fiendish 8 rectangle 14 17\n",
    "--seed 7",
    """
      Maze 1: fiendish, 8 floors, puzzle 2-3, key 22-23
      Maze 2: fiendish, 8 floors, puzzle 4-5, key 24-25
      Maze 3: fiendish, 8 floors, puzzle 6-7, key 26-27
      Maze 4: fiendish, 8 floors, puzzle 8-9, key 28-29
      Maze 5: fiendish, 8 floors, puzzle 10-11, key 30-31
      Maze 6: fiendish, 8 floors, puzzle 12-13, key 32-33
      Maze 7: fiendish, 8 floors, puzzle 14-15, key 34-35
      Maze 8: fiendish, 8 floors, puzzle 16-17, key 36-37
      Maze 9: fiendish, 8 floors, puzzle 18-19, key 38-39
      Maze 10: fiendish, 8 floors, puzzle 20-21, key 40-41
      41 pages
      """,
  )
}

test "a book of tall buildings may start on an even page" with scenarios {
  set_time_limit(120s)
  expect_contents(
    "6 medium 20 rectangle 8 8\n",
    "--seed 1 --first-page 4",
    """
      Maze 1: medium, 20 floors, puzzle 6-7, key 18-19
      Maze 2: medium, 20 floors, puzzle 8-9, key 20-21
      Maze 3: medium, 20 floors, puzzle 10-11, key 22-23
      Maze 4: medium, 20 floors, puzzle 12-13, key 24-25
      Maze 5: medium, 20 floors, puzzle 14-15, key 26-27
      Maze 6: medium, 20 floors, puzzle 16-17, key 28-29
      26 pages
      """,
    first_page: 4,
  )
}

test "a line whose mazes are all too large is named" with scenarios {
  set_time_limit(120s)
  expect_no_book("1 easy 2 rectangle 8 8\n1 fiendish 4 rectangle 14 39\n", exit_code: 2, line: 2)
}
