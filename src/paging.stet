// Decides what goes on each page of a book: how to play, then the puzzles, and then the keys.
import ./section { Kind }

// Names one puzzle or one key. `index` is its maze's position in the book, from 0.
pub data SectionId { kind: Kind, index: Int }

pub fn SectionId.maze_number(self) -> Int { @index + 1 }

// A puzzle's key, or a key's puzzle.
pub fn SectionId.other_half(self) -> SectionId {
  SectionId { kind: if @kind is :puzzle { :key } else { :puzzle }, index: @index }
}

// `opening` is a section's first page, and `facing` is its second, if it has two.
pub type Content = instructions | blank | opening(SectionId) | facing(SectionId)

pub type FirstPage = Int where 1 <= it <= 9999

// These are the numbers that are printed on the pages.
pub data Span { first: Int, last: Int }

pub fn Span.text(self) -> Text {
  if @first == @last { "{@first}" } else { "{@first}-{@last}" }
}

// Each list is in the order of the book's mazes.
pub data Spans { puzzles: List<Span> = [], keys: List<Span> = [] }

pub fn Spans.has(self, id: SectionId) -> Bool {
  0 <= id.index < if id.kind is :puzzle { @puzzles.size } else { @keys.size }
}

pub fn Spans.of(self, id: SectionId) -> Span {
  require @has(id)

  if id.kind is :puzzle { @puzzles[id.index] } else { @keys[id.index] }
}

pub type Paging {
  pub readonly first_page: FirstPage,
  pub readonly pages: List<Content>,
  pub readonly spans: Spans,
}
  claim @pages.size >= 1 and @pages[0] == :instructions
  // A section's span leads to that section.
  claim every id: SectionId {
    if @spans.has(id) {
      span = @spans.of(id)
      @first_page < span.first <= span.last < @first_page + @pages.size
        and @pages[span.first - @first_page] == :opening(id)
        and (span.last == span.first or @pages[span.last - @first_page] == :facing(id))
    }
  }
  // It's one page, or an even one and the next.
  claim every id: SectionId {
    if @spans.has(id) {
      span = @spans.of(id)
      span.last == span.first or (span.last == span.first + 1 and span.first % 2 == 0)
    }
  }
  // No part of it is anywhere else.
  claim every offset, content in @pages {
    match content {
      :instructions => offset == 0
      :blank => true
      :opening(id) => @spans.has(id) and @spans.of(id).first == @first_page + offset
      :facing(id) => @spans.has(id) and @spans.of(id).last == @first_page + offset
    }
  }

pub fn Paging.last_page(self) -> Int { @first_page + @pages.size - 1 }

pub fn Paging.content_of(self, number: Int) -> Content { @pages[number - @first_page] }

// An open book shows pages 2 and 3, or 4 and 5, and so on.
pub proof fn no_page_is_turned(paging: Paging, id: SectionId, here: Int, there: Int) {
  require every number in [here, there] {
    paging.first_page <= number <= paging.last_page()
      and paging.content_of(number) is :opening(shown) | :facing(shown)
      and shown == id
  }

  claim here / 2 == there / 2
}

// It's told whether each puzzle and each key takes two pages.
pub fn Paging.new(puzzles: [Bool], keys: [Bool], first_page: FirstPage) -> Paging {
  claim result.first_page == first_page
  claim result.last_page() == end_of(result.spans.keys, end_of(result.spans.puzzles, first_page))

  // The sections are in order, and a page is only skipped where two wouldn't face each other.
  claim all_follow(result.spans.puzzles, first_page, puzzles)
    and all_follow(result.spans.keys, end_of(result.spans.puzzles, first_page), keys)

  var paging = Paging { first_page, pages: [:instructions], spans: Spans {} }
  for is_double in puzzles { paging.add(:puzzle, is_double) }
  for is_double in keys { paging.add(:key, is_double) }
  paging
}

// The last page of these spans, which come after the page `start`.
spec fn end_of(spans: [Span], start: Int) -> Int { spans.last()?.last else start }

spec fn all_follow(spans: [Span], start: Int, takes_two: [Bool]) -> Bool {
  spans.size == takes_two.size and every index, span in spans {
    follows(span, if index == 0 { start } else { spans[index - 1].last }, takes_two[index])
  }
}

spec fn follows(span: Span, previous: Int, is_double: Bool) -> Bool {
  span.first == previous + (if is_double and previous % 2 == 0 { 2 } else { 1 })
    and span.last == span.first + (if is_double { 1 } else { 0 })
}

fn Paging.add(edit self, kind: Kind, is_double: Bool) {
  if is_double and @last_page() % 2 == 0 { @pages.push(:blank) }
  first = @last_page() + 1
  edit spans = if kind is :puzzle { @spans.puzzles } else { @spans.keys }
  id = SectionId { kind, index: spans.size }
  spans.push(Span { first, last: if is_double { first + 1 } else { first } })
  @pages.push(:opening(id))
  if is_double { @pages.push(:facing(id)) }
}
