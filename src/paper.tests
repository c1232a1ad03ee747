import ./picture { paint }

test "a page is upright, and the size of its paper" {
  (sheet, size) = each((Paper.a4, "210mm 297mm"), (Paper.letter, "215.9mm 279.4mm"))
  expect paint(sheet.draw_page(1, layout.nothing())).size == size
}

test "a page's number is in the bottom margin, on the left if it's even and else on the right" {
  number = each(1, 2, 999, 1000, 10_000, 10_001)
  page = paint(each(Paper.all).draw_page(number, layout.nothing()))
  [_, folio] = page.figures else panic("there's just the paper and the number")
  expect folio.text() == "{number}"
  expect page.area.bottom - 15 * mm < folio.area.top < folio.area.bottom < page.area.bottom
  if number % 2 == 0 {
    expect folio.area.left == 15 * mm
  } else {
    expect folio.area.right == page.area.right - 15 * mm
  }
}

test "an enlarged block is drawn that much larger, inside the margins" {
  dot = Block { width: 30, height: 60, content: "<rect width='30' height='60'/>" }
  enlarged = dot.enlarged(73)
  area = paint(Paper.a4.draw_page(1, enlarged)).figures[1].area
  expect (enlarged.width, enlarged.height) == (219, 438)
  expect (area.left, area.top, area.right, area.bottom) == (450, 450, 450 + 219, 450 + 438)
}
