// The marks that go on a plan. Each is drawn around the origin, and fits in one square.
import markup
import ./shafts { Shaft }

pub const ink = "#22262e"
pub const faint = "#667080"

pub fn placed(x: Int, y: Int, content: Html) -> Html {
  shift = "translate({x} {y})"
  "<g transform='{shift}'>{content}</g>\n"
}

// Centered, and small enough that all of it fits in a symbol.
pub fn lettering(text: Str, color: Str) -> Html {
  size = match text.size {
    0 | 1 => 14
    2 => 11
    else => 24 / text.size
  }

  "<text y='{(size + 1) / 3}' font-size='{size}' font-weight='bold' text-anchor='middle' fill='{color}'>{text}</text>"
}

// What a shaft looks like on one floor.
pub type Mark = up | down | stop | skip

pub fn Mark.of(shaft: Shaft, floor: Int) -> Mark {
  claim (result is :skip) == not shaft.stops.has(floor)

  if not shaft.stops.has(floor) { return :skip }
  if not shaft.is_stair() { return :stop }
  if floor == shaft.bottom() { :up } else { :down }
}

// The shapes differ, and not only the colors, so that a page can be printed in black and white.
pub fn Mark.draw(self, label: Str) -> Html {
  shape: Html = match self {
    :up => "<path d='M0 -13L11 -3V10H-11V-3Z' fill='#ffd166' stroke='#8a6100'/>"
    :down => "<path d='M0 13L11 3V-10H-11V3Z' fill='#ffd166' stroke='#8a6100'/>"
    :stop => "<rect x='-11' y='-11' width='22' height='22' rx='4' fill='#1d4e89'/>"
    :skip => "<path d='M-14 -14H14V14H-14ZL14 14M14 -14L-14 14' fill='#dde1e7' stroke='#b3bac5'/>"
  }

  color = match self {
    :up | :down => ink
    :stop => "#ffffff"
    :skip => faint
  }

  "<g class='{@name}'>{shape}{lettering(label, color)}</g>"
}

pub const star: Html = """
  <path class='goal' d='M0 -12L3.5 -3.5L12 -3L5.5 3L7.5 11.5L0 7L-7.5 11.5L-5.5 3L-12 -3L-3.5 -3.5Z' fill='#d62839'/>
  """

pub const arrow: Html = """
  <path class='entrance' d='M0 -12L10 0H4V10H-4V0H-10Z' fill='#1b8a4b'/>
  """

// Returns a label for each shaft. They go by position, because the order in which the shafts were
// built would give the route away.
pub fn label_shafts(shafts: [Shaft]) -> List<Text> {
  order = List.filled_by(shafts.size, index => index).sorted_by(index => {
    shaft = shafts[index]
    (shaft.is_stair(), shaft.bottom(), shaft.square.y, shaft.square.x)
  })

  var labels = List.filled_by(shafts.size, _ => Text())
  for rank, index in order { labels[index] = letters(rank) }
  labels
}

// I and O are left out, since they look like the numbers of floors and legs.
const alphabet = "ABCDEFGHJKLMNPQRSTUVWXYZ"

fn letters(rank: Int) -> Text {
  last = Char(alphabet[rank % alphabet.size])
  if rank < alphabet.size { "{last}" } else { "{letters(rank / alphabet.size - 1)}{last}" }
}

test "labels go on as a spreadsheet's columns do, and never repeat" {
  expect [0, 8, 23, 24, 25, 599, 600].map(rank => letters(rank)).join(" ") == "A J Z AA AB ZZ AAA"
  expect Set.of(List.filled_by(20_000, rank => letters(rank))).size == 20_000
}
