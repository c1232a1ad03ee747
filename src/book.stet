// A whole book: how to play, then the puzzles, and then the keys.
import ./collection { Pick, are_all_different, are_as_listed, are_in_order }
import ./layout { Block, stack }
import ./legend
import ./lines { line }
import ./paging { FirstPage, Paging, Span }
import ./paper { Paper }
import ./requests { Request }
import ./section { Section }

// Maze N is `picks[N - 1]`. The sections are their puzzles, and then their keys.
pub type Book { paper: Paper, pub readonly picks: List<Pick>, paging: Paging }
  claim @paging.spans.size == 2 * @picks.size
  // A section has as many pages as it takes.
  claim every index, span in @paging.spans {
    (span.last > span.first) == section_at(@picks, index).takes_two()
  }

fn section_at(picks: [Pick], index: Int) -> read Section {
  if index < picks.size { picks[index].puzzle } else { picks[index - picks.size].key }
}

// The page that a puzzle refers to opens the key with the same number and the same maze, and the
// other way around.
pub proof fn references_lead_to_the_same_maze(book: Book, section: Int) {
  require 0 <= section < 2 * book.picks.size
  claim book.paging.content_of(book.other_page(section)) is :opening(other)
    and book.maze_number(other) == book.maze_number(section)
    and section_at(book.picks, other).is_other_half_of(section_at(book.picks, section))
}

pub fn Book.new(requests: [Request], paper: Paper, seed: u64, first_page: FirstPage = 1) -> Book {
  claim if succeeds {
    are_as_listed(result.picks, requests)
      and are_all_different(result.picks)
      and are_in_order(result.picks)
  }

  // The first page numbers the pages, and has no say in the mazes.
  claim if succeeds {
    result.first_page() == first_page
      and any collection.collect(listed, fitted_to, book_seed) returned collected {
        identical(listed, requests)
          and fitted_to == paper
          and book_seed == seed
          and identical(collected, result.picks)
      }
  }

  picks = collection.collect(requests, paper, seed)
  takes_two = List.filled_by(2 * picks.size, index => section_at(picks, index).takes_two())
  paging = Paging(takes_two, first_page)
  Book { paper, picks, paging }
}

pub fn Book.first_page(self) -> Int { @paging.first_page }

pub fn Book.last_page(self) -> Int { @paging.last_page() }

fn Book.page_count(self) -> Int { @paging.pages.size }

pub fn Book.draw_page(self, number: Int) -> Text {
  require @first_page() <= number <= @last_page()
  claim paper.Paper.draw_page(number: number) returned result

  body = match @paging.content_of(number) {
    :instructions => how_to_play()
    :blank => layout.nothing()
    :opening(section) =>
      section_at(@picks, section).opening(@maze_number(section), @other_page(section))
    :facing(section) =>
      section_at(@picks, section).facing(@maze_number(section), @other_page(section))
  }

  @paper.draw_page(number, body)
}

fn Book.maze_number(self, section: Int) -> Int { min(section, @partner(section)) + 1 }

// A puzzle's key, or a key's puzzle.
fn Book.partner(self, section: Int) -> Int {
  if section < @picks.size { section + @picks.size } else { section - @picks.size }
}

fn Book.other_page(self, section: Int) -> Int { @paging.spans[@partner(section)].first }

pub fn Book.contents(self) -> Text {
  var contents = ""
  for index, pick in @picks {
    about = "{pick.maze.grade.name}, {pick.maze.building.floors} floors"
    (puzzle_pages, key_pages) = (@paging.spans[index], @paging.spans[@partner(index)])
    contents.add(
      "Maze {index + 1}: {about}, puzzle {puzzle_pages.text()}, key {key_pages.text()}\n"
    )
  }

  "{contents}{@page_count()} pages\n"
}

const instructions: List<Text> = [
  "Each maze is a building, with a plan for each floor. North is up.",
  "Go in at the arrow on floor 1, and find your way to the star.",
  "Walls divide a floor into wings, which only stairs and elevators join.",
  "To take one, find its letter on the plan of a floor that it goes to.",
  "Elevators skip floors. The list by each plan says where they stop.",
  "You'll have to leave the star's floor and come back to it.",
  "Try to get there in as few floor changes as the best route.",
  "The keys are at the back. Follow their numbers from plan to plan.",
]

fn how_to_play() -> Block {
  words = stack(instructions.map(sentence => line(sentence, 16)), 6)
  title = line("How to play", 30, is_bold: true)
  stack([title, words, legend.draw(has_elevators: true, width: words.width)], 28).enlarged(80)
}
