// A whole book: how to play, then the puzzles, and then the keys.
import ./collection { Pick, are_all_different, are_as_listed, are_in_order }
import ./layout { Block, line, stack }
import ./paging { FirstPage, Paging, Span }
import ./paper { Paper }
import ./puzzle
import ./requests { ListError, Request }
import ./section { Kind, Section }

// Maze N is `picks[N - 1]`. The sections are their puzzles, and then their keys.
pub type Book {
  paper: Paper,
  pub readonly picks: List<Pick>,
  sections: List<Section>,
  paging: Paging,
}
  claim @sections.size == 2 * @picks.size and @paging.spans.size == @sections.size
  claim every index, pick in @picks {
    @sections[index].shows(:puzzle, pick.maze, pick.seed)
      and @sections[@picks.size + index].shows(:key, pick.maze, pick.seed)
  }
  // A section has as many pages as it takes.
  claim every index, span in @paging.spans {
    (span.last > span.first) == @sections[index].takes_two()
  }

// The page that a puzzle refers to opens the key with the same number and the same maze, and the
// other way around.
pub proof fn references_lead_to_the_same_maze(book: Book, section: Int) {
  require 0 <= section < book.sections.size
  claim book.paging.content_of(book.other_page(section)) is :opening(other)
    and book.maze_number(other) == book.maze_number(section)
    and book.sections[other].is_other_half_of(book.sections[section])
}

pub fn Book.new(requests: [Request], paper: Paper, seed: u64, first_page: FirstPage = 1) -> Book {
  claim if succeeds {
    are_as_listed(result.picks, requests)
      and are_all_different(result.picks)
      and are_in_order(result.picks)
  }

  // The first page numbers the pages, and has no say in the mazes.
  claim if succeeds {
    result.first_page() == first_page
      and any collection.collect(listed, book_seed) returned collected {
        identical(listed, requests) and book_seed == seed and identical(collected, result.picks)
      }
  }

  picks = collection.collect(requests, seed)
  sections = fit_all(:puzzle, picks, requests, paper) + fit_all(:key, picks, requests, paper)
  paging = Paging(sections.map(section => section.takes_two()), first_page)
  Book { paper, picks, sections, paging }
}

fn fit_all(kind: Kind, picks: [Pick], requests: [Request], paper: Paper) -> List<Section> {
  claim if succeeds {
    result.size == picks.size
      and every index, pick in picks { result[index].shows(kind, pick.maze, pick.seed) }
  }

  var sections = List<Section>()
  for pick in picks {
    fitted = Section.fit(kind, pick.maze, pick.seed, paper)
      else fail ListError.at(requests[pick.request].line, :too_large)
    sections.push(fitted)
  }

  sections
}

pub fn Book.first_page(self) -> Int { @paging.first_page }

pub fn Book.last_page(self) -> Int { @paging.last_page() }

fn Book.page_count(self) -> Int { @paging.pages.size }

pub fn Book.draw_page(self, number: Int) -> Text {
  require @first_page() <= number <= @last_page()
  claim paper.Paper.draw_page(number: number) returned result

  body = match @paging.content_of(number) {
    :instructions => how_to_play()
    :blank => layout.nothing()
    :opening(section) => @sections[section].opening(@maze_number(section), @other_page(section))
    :facing(section) => @sections[section].facing(@maze_number(section), @other_page(section))
  }

  @paper.draw_page(number, body)
}

fn Book.maze_number(self, section: Int) -> Int { min(section, @partner(section)) + 1 }

// A puzzle's key, or a key's puzzle.
fn Book.partner(self, section: Int) -> Int {
  if section < @picks.size { section + @picks.size } else { section - @picks.size }
}

fn Book.other_page(self, section: Int) -> Int { @paging.spans[@partner(section)].first }

pub fn Book.contents(self) -> Text {
  var contents = ""
  for index, pick in @picks {
    about = "{pick.maze.grade.name}, {pick.maze.building.floors} floors"
    (puzzle_pages, key_pages) = (@paging.spans[index], @paging.spans[@partner(index)])
    contents.add(
      "Maze {index + 1}: {about}, puzzle {puzzle_pages.text()}, key {key_pages.text()}\n"
    )
  }

  "{contents}{@page_count()} pages\n"
}

const instructions: List<Text> = [
  "Each maze is a building, with a plan for each floor. North is up.",
  "Go in at the arrow on floor 1, and find your way to the star.",
  "Walls divide a floor into wings, which only stairs and elevators join.",
  "To take one, find its letter on the plan of a floor that it goes to.",
  "Elevators skip floors. The list by each plan says where they stop.",
  "You'll have to leave the star's floor and come back to it.",
  "Try to get there in as few floor changes as the best route.",
  "The keys are at the back. Follow their numbers from plan to plan.",
]

fn how_to_play() -> Block {
  words = stack(instructions.map(sentence => line(sentence, 16)), 6)
  title = line("How to play", 30, is_bold: true)
  stack([title, words, puzzle.legend(has_elevators: true, width: words.width)], 28).enlarged(80)
}
