// Decides what goes on each page of a book. A section is one puzzle or one key.

// `opening` is a section's first page, and `facing` is its second, if it has two.
pub type Content = instructions | blank | opening(section: Int) | facing(section: Int)

pub type FirstPage = Int where 1 <= it <= 9999

// These are the numbers that are printed on the pages.
pub data Span { first: Int, last: Int }

pub fn Span.text(self) -> Text {
  if @first == @last { "{@first}" } else { "{@first}-{@last}" }
}

pub type Paging {
  pub readonly first_page: FirstPage,
  pub readonly pages: List<Content>,
  pub readonly spans: List<Span>,
}
  claim @pages.size >= 1 and @pages[0] == :instructions
  // A section's span leads to that section.
  claim every section, span in @spans {
    @first_page < span.first <= span.last < @first_page + @pages.size
      and @pages[span.first - @first_page] == :opening(section)
      and (span.last == span.first or @pages[span.last - @first_page] == :facing(section))
  }
  // It's one page, or an even one and the next.
  claim every span in @spans {
    span.last == span.first or (span.last == span.first + 1 and span.first % 2 == 0)
  }
  // No part of it is anywhere else.
  claim every index, content in @pages {
    match content {
      :instructions => index == 0
      :blank => true
      :opening(section) =>
        0 <= section < @spans.size and @spans[section].first == @first_page + index
      :facing(section) => 0 <= section < @spans.size and @spans[section].last == @first_page + index
    }
  }

pub fn Paging.last_page(self) -> Int { @first_page + @pages.size - 1 }

pub fn Paging.content_of(self, number: Int) -> Content { @pages[number - @first_page] }

// An open book shows pages 2 and 3, or 4 and 5, and so on.
pub proof fn no_page_is_turned(paging: Paging, section: Int, here: Int, there: Int) {
  require every number in [here, there] {
    paging.first_page <= number <= paging.last_page()
      and paging.content_of(number) is :opening(shown) | :facing(shown)
      and shown == section
  }

  claim here / 2 == there / 2
}

pub fn Paging.new(takes_two: [Bool], first_page: FirstPage) -> Paging {
  claim result.first_page == first_page and result.spans.size == takes_two.size
  claim result.last_page() == (result.spans.last()?.last else first_page)

  // The sections are in order, and a page is only skipped where two wouldn't face each other.
  claim every section, span in result.spans {
    follows(
      span,
      if section == 0 { first_page } else { result.spans[section - 1].last },
      takes_two[section],
    )
  }

  var paging = Paging { first_page, pages: [:instructions], spans: [] }
  for is_double in takes_two { paging.add(is_double) }
  paging
}

spec fn follows(span: Span, previous: Int, is_double: Bool) -> Bool {
  span.first == previous + (if is_double and previous % 2 == 0 { 2 } else { 1 })
    and span.last == span.first + (if is_double { 1 } else { 0 })
}

fn Paging.add(edit self, is_double: Bool) {
  section = @spans.size
  if is_double and @last_page() % 2 == 0 { @pages.push(:blank) }
  first = @last_page() + 1
  @pages.push(:opening(section))
  if is_double { @pages.push(:facing(section)) }
  @spans.push(Span { first, last: if is_double { first + 1 } else { first } })
}

test "two pages start on an even one, after a blank page if need be" {
  paging = Paging([false, true, true, false], 1)
  expect paging.spans.map(span => span.text()).join(" ") == "2 4-5 6-7 8"
  expect paging.pages[..5] == [:instructions, :opening(0), :blank, :opening(1), :facing(1)]
  expect Paging([true], 1).pages == [:instructions, :opening(0), :facing(0)]
}

test "an even first page adds a blank page or drops one, so that two still face each other" {
  expect Paging([true], 4).pages == [:instructions, :blank, :opening(0), :facing(0)]
  paging = Paging([false, true, true, false], 4)
  expect paging.spans.map(span => span.text()).join(" ") == "5 6-7 8-9 10"
  expect not paging.pages.has(:blank)
}

test "each page moves up by N - 1, unless that would split a pair that has to face" (
  takes_two: List<Bool>,
  first_page: FirstPage,
) {
  (plain, moved) = (Paging(takes_two, 1), Paging(takes_two, first_page))
  for section, span in plain.spans {
    if takes_two[section] and first_page % 2 == 0 { return }
    expect moved.spans[section]
      == Span { first: span.first + first_page - 1, last: span.last + first_page - 1 }
  }

  expect moved.pages == plain.pages
}
