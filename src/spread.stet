// Fits a building's plans on one page, or else on two. A square's size is in tenths of a
// millimetre.
import markup
import ./floor_plans { Floor }
import ./layout { Block, beside, stack }
import ./lines { snug_line }
import ./paper { mm }
import ./plan { square_size }
import ./symbols { placed }

const largest_square = 100
const row_gap = 5 * mm / 2
const name_size = 3 * mm

// In a plan's own units, this much of its outer wall is outside its box.
const overhang = 2

// The width and depth are in squares.
pub data Dimensions { floors: Int, width: Int, depth: Int }

// All that has to be fitted. The footer goes after the last plan.
pub data Matter { dimensions: Dimensions, floors: List<Floor>, footer: Block? = none }

// What's left of two pages, under their headings.
pub data Room { width: Int, first_height: Int, second_height: Int }

pub data Spread { first: Block, second: Block? }

// Where a floor's list of elevators goes, and the least gap between floors that are side by side.
table ListSide | gap: Int {
  below        | 4 * mm
  right        | 4 * mm / 3
}

data Style { square: Int, columns: Int, list_side: ListSide }

// Prefers one page to two, then lists that are below their plans, then larger squares.
pub fn fit(matter: Matter, smallest_square: Int, room: Room) -> Spread? {
  claim if result is some(spread) { room.holds(spread) }

  for is_double in [false, true] {
    for style in styles_to_try(matter.dimensions, smallest_square, room, is_double) {
      bands = draw_bands(matter, style, room.width) else continue
      split = if is_double { evenest_split(bands, room) } else { bands.size }
      spread = Spread {
        first: stack(bands[..split], row_gap),
        second: if split < bands.size { stack(bands[split..], row_gap) } else { none },
      }

      if room.holds(spread) { return spread }
    }
  }

  none
}

// Whether two pages hold the plans without their lists. If not, `fit` finds nothing either.
pub fn plans_fit(dimensions: Dimensions, smallest_square: Int, room: Room) -> Bool {
  not styles_to_try(dimensions, smallest_square, room, true).is_empty()
}

fn Room.holds(self, spread: Spread) -> Bool {
  if spread.second is some(page) and (page.width > @width or page.height > @second_height) {
    return false
  }

  spread.first.width <= @width and spread.first.height <= @first_height
}

// The styles that have room for the plans alone, best first.
fn styles_to_try(
  dimensions: Dimensions,
  smallest_square: Int,
  room: Room,
  is_double: Bool,
) -> List<Style> {
  // A size from the user may be too large to multiply.
  if dimensions.width > room.width or dimensions.depth > room.first_height { return [] }

  var styles = List<Style>()
  for list_side in ListSide.all {
    for square in reverse smallest_square..largest_square + 1 {
      (ground, upper) =
        (named_plan("", 1, dimensions, square), named_plan("", 2, dimensions, square))
      if ground.height > room.first_height { continue }

      pitch = upper.height + row_gap
      var rows = 1 + (room.first_height - ground.height) / pitch
      if is_double { rows += (room.second_height + row_gap) / pitch }

      most = min(dimensions.floors, (room.width + list_side.gap) / (upper.width + list_side.gap))
      for columns in reverse 1..most + 1 {
        if columns * rows >= dimensions.floors { styles.push(Style { square, columns, list_side }) }
      }
    }
  }

  styles
}

fn name_of(floor: Int) -> Block { snug_line("Floor {floor}", name_size, is_bold: true) }

fn named_plan(drawing: Html, floor: Int, dimensions: Dimensions, square: Int) -> Block {
  south = if floor == 1 { square_size } else { overhang }  // The entrance's arrow is outdoors.
  walled = Block {
    width: dimensions.width * square_size + 2 * overhang,
    height: overhang + dimensions.depth * square_size + south,
    content: placed(overhang, overhang, drawing),
  }

  stack([name_of(floor), walled.enlarged(square)], 0)
}

// Returns each row of floors, and then the footer. A page can only end between two of those.
fn draw_bands(matter: Matter, style: Style, width: Int) -> List<Block>? {
  gap = style.list_side.gap
  column_width = (width + gap) / style.columns - gap
  var panels = List<Block>()
  for index, floor in matter.floors {
    named = named_plan(floor.plan, index + 1, matter.dimensions, style.square)
    panel = with_list(named, floor.elevators, style.list_side, column_width)
    if panel.width > column_width { return none }
    panels.push(Block { ..panel, width: column_width })
  }

  var bands = panels.chunks(style.columns).map(row => layout.rows(row, style.columns, gap, 0))
  if matter.footer is some(footer) { bands.push(footer) }
  bands
}

const padding = 2 * mm / 5

fn with_list(named: Block, elevators: [Block], side: ListSide, width: Int) -> Block {
  if elevators.is_empty() { return named }
  match side {
    :below => stack([named, layout.flow(elevators, width, 2 * mm, 0)], 2 * padding)
    :right => {
      list = layout.flow(elevators, width - named.width - padding, 2 * mm, 0)
      beside(named, list.lowered(name_of(1).height), padding)
    }
  }
}

// How many bands go on the first page, so that the fuller page has the most room to spare.
fn evenest_split(bands: [Block], room: Room) -> Int {
  splits = List.filled_by(bands.size, index => index + 1)
  best = splits.max_by(
    split => min(
      room.first_height - height_of(bands[..split]),
      room.second_height - height_of(bands[split..]),
    )
  )
  best else panic("a building has a floor")
}

fn height_of(bands: [Block]) -> Int { bands.sum(band => band.height + row_gap) - row_gap }
