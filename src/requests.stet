// Reads the list of mazes that a book is to have.
import ./maker { Floors }
import ./maze { Grade }
import ./outline { Length, Outline, OutlineError, Shape }
import ./paper { Paper }
import ./section
import ./spread { Dimensions }

pub type Count = Int where it >= 1

// What one line asks for. Lines are counted from 1, blank or not.
pub data Request { line: Int, count: Count, grade: Grade, floors: Floors, outline: Outline }

pub type ListError = empty | at(line: Int, problem: Problem)

pub type Problem =
  | form
  | count
  | grade
  | floors
  | shape
  | size
  | bad_outline(OutlineError)
  | too_large

pub ListError is Shown {
  fn text(self) -> LogLine {
    match self {
      :empty => "the list has no mazes"
      :at(line, problem) => "line {line}: {problem.message()}"
    }
  }
}

fn Problem.message(self) -> LogLine {
  match self {
    :form => "expected a line like \"3 hard 4 courtyard 12 12\" or \"2 easy 3 outline\""
    :count => "the count has to be a number from 1 up"
    :grade => "the grade has to be easy, medium, hard or fiendish"
    :floors => "the floors have to be a number from 2 up"
    :shape => "the shape has to be rectangle, l, t, u, h, cross or courtyard"
    :size => "the width and the depth have to be numbers from 1 up"
    :bad_outline(:unknown_symbol(_)) =>
      "a drawing may have only #, periods and spaces, and ends at a blank line"
    :bad_outline(:too_small(shape)) => "the shape {shape} {shape.size_rule()}"
    :bad_outline(error) => error.text()
    :too_large => "the maze is too large for two pages"
  }
}

pub fn parse(list: Str, paper: Paper) -> List<Request> {
  claim if succeeds { not result.is_empty() }

  lines = list.lines()
  var requests = List<Request>(), next = 0
  while next < lines.size {
    words = lines[next].words().list()
    next += 1
    if words.is_empty() { continue }

    line = next
    if words.last() == "outline" {
      while next < lines.size and not lines[next].is_blank() { next += 1 }
    }

    request = parse_request(line, words, lines[line..next].join("\n"), paper) catch failure {
      fail match failure {
        Problem(problem) => ListError.at(line, problem)
        OutlineError(error) => ListError.at(line + lines_down(error), :bad_outline(error))
      }
    }

    requests.push(request)
  }

  if requests.is_empty() { fail ListError.empty }
  requests
}

// A stray symbol is blamed on its own line of the drawing.
fn lines_down(error: OutlineError) -> Int {
  if error is :unknown_symbol(row) { row } else { 0 }
}

fn parse_request(line: Int, words: [Str], drawing: Str, paper: Paper) -> Request {
  if words is not [_, _, _, "outline"] | [_, _, _, _, _, _] { fail Problem.form }
  count = Count.of(parse_number(words[0], :count)) else fail Problem.count
  grade = Grade.from_name(words[1]) else fail Problem.grade
  floors = Floors.of(parse_number(words[2], :floors)) else fail Problem.floors
  outline = if words.size == 4 {
    drawn = Outline.parse(drawing)
    refuse_too_large(Dimensions { floors, width: drawn.width, depth: drawn.depth }, paper)
    drawn
  } else {
    shape = Shape.from_name(words[3]) else fail Problem.shape
    width = Length.of(parse_number(words[4], :size)) else fail Problem.size
    depth = Length.of(parse_number(words[5], :size)) else fail Problem.size

    // This comes first, since a mistyped size's outline could fill the memory.
    refuse_too_large(Dimensions { floors, width, depth }, paper)
    Outline.of_shape(shape, width, depth)
  }

  Request { line, count, grade, floors, outline }
}

fn parse_number(word: Str, otherwise: Problem) -> Int { word.parse_digits(10) else fail otherwise }

fn refuse_too_large(dimensions: Dimensions, paper: Paper) {
  if not section.plans_fit(dimensions, paper) { fail Problem.too_large }
}
