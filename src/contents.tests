// These tests run the real main, and look at the contents that it prints for a book.
import server/scenarios { run_command }
import ./command { book_command, files_in, page_name, with_files }

// The folder has to have just the pages that the contents count.
fn expect_contents(list: Str, options: Str, contents: Str, first_page: Int = 1) {
  with_files([("list", list)], () => {
    result = run_command("{book_command} {options}")
    expect result.exit_code == 0 and result.stdout == "{contents}\n"
    saved = files_in("book")
    expect contents.ends_with("\n{saved.size} pages")
    for number in first_page..first_page + saved.size { expect saved.has(page_name(number)) }
  })
}

test "easy mazes come first, and four floors of 12 by 12 take one page" with scenarios {
  list = "2 fiendish 4 rectangle 12 12\n\n3 easy 3 l 10 10\n"
  expect_contents(
    list,
    "--seed 1",
    """
      Maze 1: easy, 3 floors, puzzle 2, key 7
      Maze 2: easy, 3 floors, puzzle 3, key 8
      Maze 3: easy, 3 floors, puzzle 4, key 9
      Maze 4: fiendish, 4 floors, puzzle 5, key 10
      Maze 5: fiendish, 4 floors, puzzle 6, key 11
      11 pages
      """,
  )
}

test "a blank page goes before two that wouldn't face each other" with scenarios {
  list = "1 hard 3 u 9 9\n2 medium 4 rectangle 20 12\n1 easy 2 rectangle 8 8\n"
  expect_contents(
    list,
    "--seed 2",
    """
      Maze 1: easy, 2 floors, puzzle 2, key 9
      Maze 2: medium, 4 floors, puzzle 4-5, key 10
      Maze 3: medium, 4 floors, puzzle 6-7, key 11
      Maze 4: hard, 3 floors, puzzle 8, key 12
      12 pages
      """,
  )
}

test "a book on letter paper has a drawn outline among its shapes" with scenarios {
  list = "1 easy 5 rectangle 8 8\n1 easy 2 outline\n..######\n..######\n##########\n##########\n#####\n#####\n\n1 medium 3 courtyard 9 9\n"
  expect_contents(
    list,
    "--seed 3 --paper letter",
    """
      Maze 1: easy, 2 floors, puzzle 2, key 5
      Maze 2: easy, 5 floors, puzzle 3, key 6
      Maze 3: medium, 3 floors, puzzle 4, key 7
      7 pages
      """,
  )
}

test "a cramped building gets all of its mazes, though some seeds find none" with scenarios {
  list = "8 medium 4 rectangle 3 3\n"
  expect_contents(
    list,
    "--seed 4",
    """
      Maze 1: medium, 4 floors, puzzle 2, key 10
      Maze 2: medium, 4 floors, puzzle 3, key 11
      Maze 3: medium, 4 floors, puzzle 4, key 12
      Maze 4: medium, 4 floors, puzzle 5, key 13
      Maze 5: medium, 4 floors, puzzle 6, key 14
      Maze 6: medium, 4 floors, puzzle 7, key 15
      Maze 7: medium, 4 floors, puzzle 8, key 16
      Maze 8: medium, 4 floors, puzzle 9, key 17
      17 pages
      """,
  )
}

test "one crowded maze doesn't lose the book" with scenarios {
  set_time_limit(120s)
  expect_contents(
    "10 fiendish 8 rectangle 14 17\n",
    "--seed 7",
    """
      Maze 1: fiendish, 8 floors, puzzle 2-3, key 22-23
      Maze 2: fiendish, 8 floors, puzzle 4-5, key 24-25
      Maze 3: fiendish, 8 floors, puzzle 6-7, key 26-27
      Maze 4: fiendish, 8 floors, puzzle 8-9, key 28-29
      Maze 5: fiendish, 8 floors, puzzle 10-11, key 30-31
      Maze 6: fiendish, 8 floors, puzzle 12-13, key 32-33
      Maze 7: fiendish, 8 floors, puzzle 14-15, key 34-35
      Maze 8: fiendish, 8 floors, puzzle 16-17, key 36-37
      Maze 9: fiendish, 8 floors, puzzle 18-19, key 38-39
      Maze 10: fiendish, 8 floors, puzzle 20-21, key 40-41
      41 pages
      """,
  )
}

test "a book may be told to start on page 1" with scenarios {
  expect_contents(
    "1 easy 2 rectangle 8 8\n",
    "--seed 1 --first-page 1",
    """
      Maze 1: easy, 2 floors, puzzle 2, key 3
      3 pages
      """,
    first_page: 1,
  )
}

test "a book on pages 5 to 15 has 11 pages" with scenarios {
  expect_contents(
    "2 fiendish 4 rectangle 12 12\n\n3 easy 3 l 10 10\n",
    "--seed 1 --first-page 5",
    """
      Maze 1: easy, 3 floors, puzzle 6, key 11
      Maze 2: easy, 3 floors, puzzle 7, key 12
      Maze 3: easy, 3 floors, puzzle 8, key 13
      Maze 4: fiendish, 4 floors, puzzle 9, key 14
      Maze 5: fiendish, 4 floors, puzzle 10, key 15
      11 pages
      """,
    first_page: 5,
  )
}

test "an odd first page keeps the blank page where it was" with scenarios {
  expect_contents(
    "1 hard 3 u 9 9\n2 medium 4 rectangle 20 12\n1 easy 2 rectangle 8 8\n",
    "--seed 2 --first-page 7",
    """
      Maze 1: easy, 2 floors, puzzle 8, key 15
      Maze 2: medium, 4 floors, puzzle 10-11, key 16
      Maze 3: medium, 4 floors, puzzle 12-13, key 17
      Maze 4: hard, 3 floors, puzzle 14, key 18
      12 pages
      """,
    first_page: 7,
  )
}

test "page numbers may run past 9999" with scenarios {
  expect_contents(
    "1 easy 2 rectangle 8 8\n",
    "--seed 1 --first-page 9999",
    """
      Maze 1: easy, 2 floors, puzzle 10000, key 10001
      3 pages
      """,
    first_page: 9999,
  )
}

test "a book may start on an even page" with scenarios {
  expect_contents(
    "1 medium 3 courtyard 9 9\n1 easy 2 rectangle 8 8\n",
    "--seed 3 --paper letter --first-page 4",
    """
      Maze 1: easy, 2 floors, puzzle 5, key 7
      Maze 2: medium, 3 floors, puzzle 6, key 8
      5 pages
      """,
    first_page: 4,
  )
}

test "an even first page adds a blank one where two wouldn't face each other" with scenarios {
  expect_contents(
    "1 medium 4 rectangle 20 12\n",
    "--seed 2 --first-page 4",
    """
      Maze 1: medium, 4 floors, puzzle 6-7, key 8
      5 pages
      """,
    first_page: 4,
  )
}

test "a book of tall buildings may start on an even page" with scenarios {
  set_time_limit(120s)
  expect_contents(
    "6 medium 20 rectangle 8 8\n",
    "--seed 1 --first-page 4",
    """
      Maze 1: medium, 20 floors, puzzle 6-7, key 18-19
      Maze 2: medium, 20 floors, puzzle 8-9, key 20-21
      Maze 3: medium, 20 floors, puzzle 10-11, key 22-23
      Maze 4: medium, 20 floors, puzzle 12-13, key 24-25
      Maze 5: medium, 20 floors, puzzle 14-15, key 26-27
      Maze 6: medium, 20 floors, puzzle 16-17, key 28-29
      26 pages
      """,
    first_page: 4,
  )
}
