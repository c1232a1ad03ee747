const first_puzzle = SectionId { kind: :puzzle, index: 0 }
const second_puzzle = SectionId { kind: :puzzle, index: 1 }

fn Paging.all_spans(self) -> List<Span> { @spans.puzzles + @spans.keys }

test "two pages start on an even one, after a blank page if need be" {
  paging = Paging([false, true], [true, false], 1)
  expect paging.all_spans().map(span => span.text()).join(" ") == "2 4-5 6-7 8"
  expect paging.pages[..5] == [
    :instructions,
    :opening(first_puzzle),
    :blank,
    :opening(second_puzzle),
    :facing(second_puzzle),
  ]
  expect Paging([true], [], 1).pages
    == [:instructions, :opening(first_puzzle), :facing(first_puzzle)]
}

test "an even first page adds a blank page or drops one, so that two still face each other" {
  expect Paging([true], [], 4).pages
    == [:instructions, :blank, :opening(first_puzzle), :facing(first_puzzle)]
  paging = Paging([false, true], [true, false], 4)
  expect paging.all_spans().map(span => span.text()).join(" ") == "5 6-7 8-9 10"
  expect not paging.pages.has(:blank)
}

test "each page moves up by N - 1, unless that would split a pair that has to face" (
  puzzles: List<Bool>,
  keys: List<Bool>,
  first_page: FirstPage,
) {
  (plain, moved) = (Paging(puzzles, keys, 1), Paging(puzzles, keys, first_page))
  (takes_two, moved_spans) = (puzzles + keys, moved.all_spans())
  for index, span in plain.all_spans() {
    if takes_two[index] and first_page % 2 == 0 { return }
    expect moved_spans[index]
      == Span { first: span.first + first_page - 1, last: span.last + first_page - 1 }
  }

  expect moved.pages == plain.pages
}
