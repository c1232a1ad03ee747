// A line of text. The viewer picks the font, so its width is a guess, and there are two of those.
// They draw the same, but using one for the other would move what's beside it.
import ./layout { Block }
import ./symbols { ink }

// The generous guess, which takes all characters to be equally wide.
pub fn line(text: Str, size: Int = 14, color: Str = ink, is_bold: Bool = false) -> Block {
  percent = if is_bold { 62 } else { 54 }
  draw(text, size, color, is_bold, (text.char_count() * size * percent).ceil_div(100))
}

// The close guess, for the names and lists around a book's plans, where room is scarce.
pub fn snug_line(text: Str, size: Int, color: Str = ink, is_bold: Bool = false) -> Block {
  weight = if is_bold { 110 } else { 100 }
  width = (text.char_list().sum(char => percent_of_size(char)) * size * weight).ceil_div(10_000)
  draw(text, size, color, is_bold, width)
}

// A character's width in Helvetica or Arial, rounded up.
table percent_of_size(char: Char) -> Int {
  ' ' or '.' or ':' or 'f' or 'i' or 'l' or 't' => 28
  'r'                      => 34
  'm' or 'w' or 'M' or 'W' => 95
  'A'..='Z'                => 78
  else                     => 56
}

fn draw(text: Str, size: Int, color: Str, is_bold: Bool, width: Int) -> Block {
  weight = if is_bold { "bold" } else { "normal" }
  Block {
    width,
    height: size * 4 / 3,
    content: "<text y='{size}' font-size='{size}' font-weight='{weight}' fill='{color}'>{text}</text>",
  }
}
