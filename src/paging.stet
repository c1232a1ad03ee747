// Decides what goes on each page of a book. A section is one puzzle or one key.

// `opening` is a section's first page, and `facing` is its second, if it has two.
pub type Content = instructions | blank | opening(section: Int) | facing(section: Int)

// Pages are numbered from 1.
pub data Span { first: Int, last: Int }

pub fn Span.text(self) -> Text {
  if @first == @last { "{@first}" } else { "{@first}-{@last}" }
}

pub type Paging { pub readonly pages: List<Content>, pub readonly spans: List<Span> }
  claim @pages.size >= 1 and @pages[0] == :instructions
  // A section's span leads to that section.
  claim every section, span in @spans {
    2 <= span.first <= span.last <= @pages.size
      and @pages[span.first - 1] == :opening(section)
      and (span.last == span.first or @pages[span.last - 1] == :facing(section))
  }
  // It's one page, or an even one and the next.
  claim every span in @spans {
    span.last == span.first or (span.last == span.first + 1 and span.first % 2 == 0)
  }
  // No part of it is anywhere else.
  claim every index, content in @pages {
    match content {
      :instructions => index == 0
      :blank => true
      :opening(section) => 0 <= section < @spans.size and @spans[section].first == index + 1
      :facing(section) => 0 <= section < @spans.size and @spans[section].last == index + 1
    }
  }

// An open book shows pages 2 and 3, or 4 and 5, and so on.
pub proof fn no_page_is_turned(paging: Paging, section: Int, here: Int, there: Int) {
  require every number in [here, there] {
    1 <= number <= paging.pages.size
      and paging.pages[number - 1] is :opening(shown) | :facing(shown)
      and shown == section
  }

  claim here / 2 == there / 2
}

pub fn Paging.new(takes_two: [Bool]) -> Paging {
  claim result.spans.size == takes_two.size
  claim result.pages.size == (result.spans.last()?.last else 1)

  // The sections are in order, and a page is only skipped where two wouldn't face each other.
  claim every section, span in result.spans {
    follows(span, if section == 0 { 1 } else { result.spans[section - 1].last }, takes_two[section])
  }

  var paging = Paging { pages: [:instructions], spans: [] }
  for is_double in takes_two { paging.add(is_double) }
  paging
}

spec fn follows(span: Span, previous: Int, is_double: Bool) -> Bool {
  span.first == previous + (if is_double and previous % 2 == 0 { 2 } else { 1 })
    and span.last == span.first + (if is_double { 1 } else { 0 })
}

fn Paging.add(edit self, is_double: Bool) {
  section = @spans.size
  if is_double and @pages.size % 2 == 0 { @pages.push(:blank) }
  @pages.push(:opening(section))
  first = @pages.size
  if is_double { @pages.push(:facing(section)) }
  @spans.push(Span { first, last: @pages.size })
}

test "two pages start on an even one, after a blank page if need be" {
  paging = Paging([false, true, true, false])
  expect paging.spans.map(span => span.text()).join(" ") == "2 4-5 6-7 8"
  expect paging.pages[..5] == [:instructions, :opening(0), :blank, :opening(1), :facing(1)]
  expect Paging([true]).pages == [:instructions, :opening(0), :facing(0)]
}
