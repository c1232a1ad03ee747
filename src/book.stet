// A whole book: how to play, then the puzzles, and then the keys.
import ./collection { Pick, are_all_different, are_as_listed, are_in_order }
import ./layout { Block, stack }
import ./legend
import ./lines { line }
import ./paging { FirstPage, Paging, SectionId }
import ./paper { Paper }
import ./requests { Request }
import ./section { Section }

// The picks are in the book's order. Each holds its own puzzle and key, and `paging` says which
// pages those are on.
pub type Book { paper: Paper, pub readonly picks: List<Pick>, paging: Paging }
  claim @paging.spans.puzzles.size == @picks.size and @paging.spans.keys.size == @picks.size
  // A puzzle or a key has as many pages as it takes.
  claim every index, pick in @picks {
    (puzzle, key) = (@paging.spans.puzzles[index], @paging.spans.keys[index])
    (puzzle.last > puzzle.first) == pick.puzzle.takes_two()
      and (key.last > key.first) == pick.key.takes_two()
  }

fn Book.section(self, id: SectionId) -> read Section {
  if id.kind is :puzzle { @picks[id.index].puzzle } else { @picks[id.index].key }
}

// The page that a puzzle refers to opens the key with the same number and the same maze, and the
// other way around.
pub proof fn references_lead_to_the_same_maze(book: Book, id: SectionId) {
  require 0 <= id.index < book.picks.size
  claim book.paging.content_of(book.other_page(id)) is :opening(other)
    and other.maze_number() == id.maze_number()
    and book.section(other).is_other_half_of(book.section(id))

  // Paging's claims are about the sections that it has.
  prove book.paging.spans.has(id.other_half())
}

pub fn Book.new(requests: [Request], paper: Paper, seed: u64, first_page: FirstPage = 1) -> Book {
  claim if succeeds {
    are_as_listed(result.picks, requests)
      and are_all_different(result.picks)
      and are_in_order(result.picks)
  }

  // The first page numbers the pages, and has no say in the mazes.
  claim if succeeds {
    result.first_page() == first_page
      and any collection.collect(listed, fitted_to, book_seed) returned collected {
        identical(listed, requests)
          and fitted_to == paper
          and book_seed == seed
          and identical(collected, result.picks)
      }
  }

  picks = collection.collect(requests, paper, seed)
  paging = Paging(
    puzzles: picks.map(pick => pick.puzzle.takes_two()),
    keys: picks.map(pick => pick.key.takes_two()),
    first_page: first_page,
  )
  Book { paper, picks, paging }
}

pub fn Book.first_page(self) -> Int { @paging.first_page }

pub fn Book.last_page(self) -> Int { @paging.last_page() }

fn Book.page_count(self) -> Int { @paging.pages.size }

pub fn Book.draw_page(self, number: Int) -> Text {
  require @first_page() <= number <= @last_page()
  claim paper.Paper.draw_page(number: number) returned result

  body = match @paging.content_of(number) {
    :instructions => how_to_play()
    :blank => layout.nothing()
    :opening(id) => @section(id).opening(id.maze_number(), @other_page(id))
    :facing(id) => @section(id).facing(id.maze_number(), @other_page(id))
  }

  @paper.draw_page(number, body)
}

fn Book.other_page(self, id: SectionId) -> Int { @paging.spans.of(id.other_half()).first }

pub fn Book.contents(self) -> Text {
  var contents = ""
  for index, pick in @picks {
    about = "{pick.maze.grade.name}, {pick.maze.building.floors} floors"
    (puzzle_pages, key_pages) = (@paging.spans.puzzles[index], @paging.spans.keys[index])
    contents.add(
      "Maze {index + 1}: {about}, puzzle {puzzle_pages.text()}, key {key_pages.text()}\n"
    )
  }

  "{contents}{@page_count()} pages\n"
}

const instructions: List<Text> = [
  "Each maze is a building, with a plan for each floor. North is up.",
  "Go in at the arrow on floor 1, and find your way to the star.",
  "Walls divide a floor into wings, which only stairs and elevators join.",
  "To take one, find its letter on the plan of a floor that it goes to.",
  "Elevators skip floors. The list by each plan says where they stop.",
  "You'll have to leave the star's floor and come back to it.",
  "Try to get there in as few floor changes as the best route.",
  "The keys are at the back. Follow their numbers from plan to plan.",
]

fn how_to_play() -> Block {
  words = stack(instructions.map(sentence => line(sentence, 16)), 6)
  title = line("How to play", 30, is_bold: true)
  stack([title, words, legend.draw(has_elevators: true, width: words.width)], 28).enlarged(80)
}
