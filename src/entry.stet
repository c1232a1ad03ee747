// An item of a list: a symbol, with a caption to its right. It's drawn in two ways, which differ in
// their sizes and in how they guess the caption's width.
import markup
import ./layout { Block, beside }
import ./lines { line, snug_line }
import ./paper { mm, small_print }
import ./symbols { placed }

// The icon is drawn around the origin.
pub data Entry { icon: Html, caption: Text, is_bold: Bool = false }

const roomy_icon_size = 28
const roomy_gap = 6

// For a single run's lists, and for the legend. It's in a plan's own units.
pub fn Entry.draw_roomy(self) -> Block {
  caption = line(@caption, is_bold: @is_bold)
  height = max(roomy_icon_size, caption.height)
  words = placed(roomy_icon_size + roomy_gap, (height - caption.height) / 2, caption.content)
  Block {
    width: roomy_icon_size + roomy_gap + caption.width,
    height,
    content: "{placed(roomy_icon_size / 2, height / 2, @icon)}{words}",
  }
}

// A snug icon is as it would be on a square of 5 mm, whatever the size of the plans.
const snug_icon_size = 22
const snug_scale_tenths = 50
const snug_gap = 2 * mm / 5

// For a book's lists. It's in the paper's units.
pub fn Entry.draw_snug(self) -> Block {
  content = placed(snug_icon_size / 2, snug_icon_size / 2, @icon)
  icon =
    Block { width: snug_icon_size, height: snug_icon_size + 2, content }.enlarged(snug_scale_tenths)
  caption = snug_line(@caption, small_print, is_bold: @is_bold)
  beside(icon, caption.lowered((icon.width - caption.height) / 2), snug_gap)
}
