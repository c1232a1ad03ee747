// These tests run the real main with --book. Those of its contents are in contents.tests, and those
// of its folder are in book_folder.tests.
import server/scenarios { CommandResult, read_file, run_command, write_file }
import ./book { Book }
import ./command { book_command, files_in, page_name, pages_of, refusal, with_files }
import ./paper { Paper }
import ./picture { paint }
import ./requests
import ./samples { short_list }

test "a book's pages are saved on the paper that's asked for, and its contents are printed"
    with scenarios {
  (option, paper) =
    each(("", Paper.a4), (" --paper a4", Paper.a4), (" --paper letter", Paper.letter))
  made = Book(requests.parse(short_list, paper), paper, 5)
  with_files([("list", short_list)], () => {
    expect run_command("{book_command} --seed 5{option}")
      == CommandResult { stdout: made.contents(), stderr: "book seed 5\n" }
    expect files_in("book") == pages_of(made, first: 1, count: 5)
  })
}

test "each file is named for the number that's printed on its page" with scenarios {
  first_page = each(1, 4, 5, 998, 9999)
  made = Book(requests.parse(short_list, :a4), :a4, 5, first_page)
  with_files([("list", short_list)], () => {
    expect run_command("{book_command} --seed 5 --first-page {first_page}").exit_code == 0
    saved = files_in("book")
    expect saved == pages_of(made, first_page, count: 5)
    for number in first_page..first_page + 5 {
      expect paint(saved[page_name(number)]).figures.last()?.text() == "{number}"
    }
  })
}

test "a book's reported seed makes the same book again, and another doesn't" with scenarios {
  with_files([("list", short_list)], () => {
    seed = run_command(book_command).stderr.trim().trim_prefix("book seed ")
    expect run_command("--book list --pages again --seed {seed}").exit_code == 0
    expect run_command("--book list --pages other --seed 1{seed}").exit_code == 0
    expect files_in("again") == files_in("book") and files_in("other") != files_in("book")
  })
}

test "the book's options need each other, and mix with none of a single run's but the seed"
    with scenarios {
  single_options = [
    "--floors 4", "--shape l", "--width 9", "--depth 9", "--outline list", "--grade medium", "-o x",
    "--key x",
  ]
  partial: List<Text> = [
    "--book list",
    "--pages book",
    "--paper a4",
    "--book list --paper a4",
    "--pages book --paper a4",
  ]
  with_files([("list", short_list)], () => {
    for arguments in partial + single_options.map(option => "{book_command} {option}") {
      result = run_command(arguments)
      expect result.exit_code == 2 and result.stdout == "" and result.stderr.contains("--book")
    }

    expect run_command("{book_command} --paper a5").exit_code == 2
    expect files_in("book").is_empty()
  })
}

test "a first page that's out of range, or has no book, is refused by name" with scenarios {
  values = ["0", "10000", "-1", "2.5", "v", "99999999999999999999", ""]
  without_book: List<Text> = [
    "--seed 1",
    "--book list",
    "--pages book",
    "--paper a4",
    "-o maze.svg",
    "--outline list --width 9",
  ]
  with_files([("list", short_list)], () => {
    for value in values {
      result = run_command("{book_command} --seed 1 --first-page {value}")
      expect result.exit_code == 2 and result.stdout == ""
      expect result.stderr.contains("--first-page")
    }

    for options in without_book {
      for value in [1, 5] {
        expect run_command("{options} --first-page {value}")
          == refusal(2, "--first-page needs --book and --pages (see --help)")
      }
    }

    expect files_in("book").is_empty() and read_file("maze.svg") is none
    expect run_command("--help").stdout.contains("--first-page N")
  })
}

test "a list that's empty, missing or not text is refused" with scenarios {
  with_files([("list", "\n")], () => {
    expect run_command(book_command) == refusal(2, "the list has no mazes")
    expect run_command("--book x --pages book") == refusal(3, "\"x\": no such file or folder")
    write_file("list", concat(["1 easy 2 outline\n##", [0xb7]]))
    expect run_command(book_command) == refusal(
      2,
      "line 2: a drawing may have only #, periods and spaces, and ends at a blank line",
    )
  })
}

fn expect_no_book(list: Str, exit_code: u8, line: Int) {
  with_files([("list", list)], () => {
    result = run_command("{book_command} --seed 1")
    expect result.exit_code == exit_code and result.stderr.contains("line {line}:")
    expect result.stdout == "" and files_in("book").is_empty()
  })
}

test "a line that gets no maze is named" with scenarios {
  expect_no_book("2 easy 3 rectangle 8 8\n1 fiendish 2 rectangle 2 2\n", exit_code: 1, line: 2)
}

test "a line whose plans are too large is named" with scenarios {
  expect_no_book("1 easy 3 rectangle 8 8\n\n1 easy 4 rectangle 120 12\n", exit_code: 2, line: 3)
}

test "a line whose mazes are all too large is named" with scenarios {
  set_time_limit(120s)
  expect_no_book("1 easy 2 rectangle 8 8\n1 fiendish 4 rectangle 14 39\n", exit_code: 2, line: 2)
}

test "a stray symbol is found before any maze is tried" with scenarios {
  expect_no_book(
    "1 fiendish 2 rectangle 2 2\n1 easy 3 outline\n######\n###x##\n######\n",
    exit_code: 2,
    line: 4,
  )
}

test "plans that are too large are found before any maze is tried" with scenarios {
  expect_no_book("1 fiendish 2 rectangle 2 2\n1 easy 13 rectangle 12 12\n", exit_code: 2, line: 2)
}

test "a line whose shape is too small is told the least size" with scenarios {
  with_files([("list", "1 easy 2 rectangle 8 8\n1 easy 2 u 2 8\n")], () => {
    expect run_command("{book_command} --seed 1")
      == refusal(2, "line 2: the shape u has to be at least 3 squares wide and 2 deep")
    expect files_in("book").is_empty()
  })
}

test "a maze that's too wide for A4 may fit on letter paper" with scenarios {
  with_files([("list", "1 easy 2 rectangle 30 8\n")], () => {
    expect run_command("{book_command} --seed 1")
      == refusal(2, "line 1: the maze is too large for two pages")
    expect run_command("{book_command} --seed 1 --paper letter") == CommandResult {
      stdout: "Maze 1: easy, 2 floors, puzzle 2, key 3\n3 pages\n",
      stderr: "book seed 1\n",
    }
  })
}

test "a line that asks for more mazes than its building has is named" with scenarios {
  set_time_limit(120s)
  with_files([("list", "\n1000 easy 2 rectangle 3 2\n")], () => {
    result = run_command("{book_command} --seed 1")
    expect result.exit_code == 1 and result.stderr.contains("line 2: 20 seeds in a row")
    expect result.stdout == "" and files_in("book").is_empty()
  })
}
