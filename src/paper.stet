// A page of a book. Lengths are in thirtieths of a millimetre, so a plan that's enlarged 6 times
// has squares of 6 mm.
import ./frame { Frame }
import ./layout { Block }
import ./symbols { ink }

pub const mm = 30
const margin = 15 * mm

// Text of this size is just over 7 points.
pub const small_print = 75

pub table Paper | width: Int     | height: Int {
  a4            | 210 * mm       | 297 * mm
  letter        | 2159 * mm / 10 | 2794 * mm / 10
}

pub fn Paper.inner_width(self) -> Int { @width - 2 * margin }

pub fn Paper.inner_height(self) -> Int { @height - 2 * margin }

pub fn Paper.draw_page(self, number: Int, body: Block) -> Text {
  require body.width <= @inner_width() and body.height <= @inner_height()

  (x, anchor) = if number % 2 == 0 { (margin, "start") } else { (@width - margin, "end") }
  frame = Frame {
    width: @width,
    height: @height,
    margin,
    shown_size: (in_mm(@width), in_mm(@height)),
    page_number: "<text x='{x}' y='{@height - 9 * mm}' font-size='{3 * mm}' text-anchor='{anchor}' fill='{ink}'>{number}</text>\n",
  }

  frame.around(body.content)
}

fn in_mm(length: Int) -> Text { "{F64(length) / F64(mm)}mm" }
