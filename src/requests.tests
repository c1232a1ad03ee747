test "a list has shapes and drawings, and its other blank lines are skipped" {
  list = "\n3 hard 4 courtyard 12 9\n2 easy 3 outline\n .#\n###\n  \n\n 1\tmedium  2 outline \n##"
  expect parse(each("", "\u{feff}") + list.replace("\n", each("\n", "\r\n")), :a4) == [
    Request {
      line: 2,
      count: 3,
      grade: :hard,
      floors: 4,
      outline: Outline.of_shape(:courtyard, 12, 9),
    },
    Request { line: 3, count: 2, grade: :easy, floors: 3, outline: Outline.parse("..#\n###") },
    Request { line: 8, count: 1, grade: :medium, floors: 2, outline: Outline.parse("##") },
  ]
}

test "an empty list is refused" { expect parse(each("", "\n \n"), :a4) fails ListError.empty }

fn problem_with(text: Str) -> Problem? {
  _ = parse("1 easy 2 l 8 8\n\n{text}\n", :a4) catch failure {
    :at(3, problem) = failure else panic("the third line is blamed")
    return problem
  }

  none
}

test problem_with {
  "1 easy 2 l 8"                      => :form
  "1 easy 2 l 8 8 8"                  => :form
  "1 easy 2 l"                        => :form
  "####"                              => :form
  "0 easy 2 l 8 8"                    => :count
  "99999999999999999999 easy 2 l 8 8" => :count
  "1 simple 2 l 8 8"                  => :grade
  "1 easy 1 l 8 8"                    => :floors
  "1 easy 2 outline 8 8"              => :shape
  "1 easy 2 l 0 8"                    => :size
  "1 easy 2 l 8 -8"                   => :size
  "1 easy 2 u 2 8"                    => :bad_outline(:too_small(:u))
  "1 easy 2 outline"                  => :bad_outline(:empty)
  "1 easy 2 outline\n\n##"            => :bad_outline(:empty)
  "1 easy 2 outline\n#.#"             => :bad_outline(:in_pieces)
  "1 easy 2 l 29 8"                   => none
  "1 easy 2 l 30 8"                   => :too_large
  "1 easy 2 l 8 45"                   => :too_large
  "1 easy 13 l 12 12"                 => :too_large
  "1 easy 2 l 1000000 1000000"        => :too_large
  "1 easy 2 outline\n##############################" => :too_large
}

test "a stray symbol is blamed on its own line" {
  list = "\n1 easy 3 outline\n###\n" + each("#x#", "1 easy 2 l 8 8")
  expect parse(list, :a4) fails ListError.at(4, :bad_outline(_))
}

test "what's too large depends on the paper" {
  expect parse("1 easy 2 l 30 8", :letter) succeeds
  expect parse("1 easy 2 l 8 39", :a4) succeeds
  expect parse("1 easy 2 l 8 39", :letter) fails ListError.at(1, :too_large)
}
