// Works out what an SVG paints, and where on the page. It ignores classes, as a viewer does, and
// panics at anything that it doesn't know, since that might move or hide something.
import html

pub data Point { x: Int, y: Int }

pub data Area { left: Int, top: Int, right: Int, bottom: Int }

pub fn Area.around(points: [Point]) -> Area {
  xs = points.map(point => point.x).sorted()
  ys = points.map(point => point.y).sorted()
  Area { left: xs[0], top: ys[0], right: xs[xs.size - 1], bottom: ys[ys.size - 1] }
}

pub fn Area.center(self) -> Point { Point { x: (@left + @right) / 2, y: (@top + @bottom) / 2 } }

pub fn Area.encloses(self, other: Area) -> Bool {
  @left <= other.left and other.right <= @right and @top <= other.top and other.bottom <= @bottom
}

pub fn Area.shares_columns(self, other: Area) -> Bool {
  @left < other.right and other.left < @right
}

pub fn Area.shares_rows(self, other: Area) -> Bool { @top < other.bottom and other.top < @bottom }

pub data Color { red: Int, green: Int, blue: Int }

// From 0 to 255, as it would print in black and white.
pub fn Color.brightness(self) -> Int { (30 * @red + 59 * @green + 11 * @blue) / 100 }

pub fn Color.distance(self, other: Color) -> Int {
  (@red - other.red).abs() + (@green - other.green).abs() + (@blue - other.blue).abs()
}

fn parse_color(text: Str) -> Color? {
  if text == "none" { return none }
  [red, green, blue] =
    [1, 3, 5].filter_map(at => text[at..at + 2].parse_digits(16)) else panic("a color is in hex")
  Color { red, green, blue }
}

pub type Form = lines(List<List<Point>>) | box | disc | words(Text)

pub data Figure {
  form: Form,
  area: Area,
  fill: Color?,
  stroke: Color?,
  stroke_width: Int,
  is_bold: Bool,
  font_size: Int,
}

pub fn Figure.text(self) -> Text {
  if @form is :words(text) { text } else { "" }
}

// A line in black, or nearly so.
pub fn Figure.is_wall(self) -> Bool {
  @fill is none and @stroke is some(ink) and ink.brightness() < 60
}

// Filled squares, with no edges.
pub fn Figure.is_tint(self) -> Bool {
  @form is :lines(lines)
    and @fill is not none
    and @stroke is none
    and lines.all(line => line.size == 5)
}

// The figures are in the order that they're painted, starting with the paper. `size` is its width
// and height, as they're written.
pub data Picture { size: Text, area: Area, figures: List<Figure> }

// An open element, with its own attributes and those that it inherits.
data Element {
  name: Text = "",
  origin: Point = Point { x: 0, y: 0 },
  quarter_turns: Int = 0,
  scale_percent: Int = 100,
  attributes: Map<Text, Text> = Map(),
}

const known_attributes: List<Text> = [
  "class", "d", "fill", "font-family", "font-size", "font-weight", "height", "points", "r", "rx",
  "stroke", "stroke-linecap", "stroke-linejoin", "stroke-width", "text-anchor", "transform",
  "viewbox", "width", "x", "xmlns", "y",
]

fn numbers(text: Str) -> List<Int> {
  words = text.split_in(ascii_set(", ")).filter(word => not word.is_empty())
  words.map(word => word.to_float()?.to_int() else panic("it's a number"))
}

fn multiplied(decimal: Str, by: Int) -> Int {
  number = decimal.to_float() else panic("it's a number")
  (number * F64(by)).round().to_int() else panic("it isn't huge")
}

fn Element.scaled(self, length: Int) -> Int { length * @scale_percent / 100 }

fn Element.child(self, tag: html.Tag) -> Element {
  var child = Element { ..self, name: tag.name }
  for (name, value) in tag.attributes {
    if not known_attributes.has(name) { panic("an attribute is unknown") }
    child.attributes[name] = value
  }

  if tag.get("transform") is some(transform) {
    (kind, rest) = transform.trim_suffix(")").cut('(')
    if kind == "scale" {
      child.scale_percent = multiplied(rest else "", @scale_percent)
      return child
    }

    match (kind, numbers(rest else "")[..]) {
      ("translate", [x, y]) => child.origin = @on_page(x, y)
      ("rotate", [degrees]) if degrees % 90 == 0 => child.quarter_turns += degrees / 90
      else => panic("a transform is unknown")
    }
  }

  child
}

fn Element.on_page(self, x: Int, y: Int) -> Point {
  (east, south) = [(x, y), (-y, x), (-x, -y), (y, -x)][@quarter_turns.floor_mod(4)]
  Point { x: @origin.x + @scaled(east), y: @origin.y + @scaled(south) }
}

fn Element.text(self, name: Str, default: Str = "") -> Text { @attributes.get(name) else default }

fn Element.number(self, name: Str, default: Str = "0") -> Int { numbers(@text(name, default))[0] }

fn Element.area(self, left: Int, top: Int, width: Int, height: Int) -> Area {
  Area.around([@on_page(left, top), @on_page(left + width, top + height)])
}

fn Element.figure(self, form: Form, area: Area) -> Figure {
  Figure {
    form,
    area,
    fill: parse_color(@text("fill", "#000000")),
    stroke: parse_color(@text("stroke", "none")),
    stroke_width: @scaled(@number("stroke-width", "1")),
    is_bold: @text("font-weight") == "bold",
    font_size: @scaled(@number("font-size", "16")),
  }
}

// Returns the corners of each line in a path. A closed line ends where it starts.
fn Element.trace(self, path: Str) -> List<List<Point>> {
  var lines = List<List<Point>>(), x = 0, y = 0, start = (0, 0), at = 0
  while at < path.size {
    end = path.bytes.skip(at + 1, ascii_set("0123456789-., "))
    given = numbers(path[at + 1..end])
    (x, y) = match path[at] {
      'M' | 'L' => (given[0], given[1])
      'H' => (given[0], y)
      'V' => (x, given[0])
      'h' => (x + given[0], y)
      'v' => (x, y + given[0])
      'Z' | 'z' => start
      else => panic("a path's command is unknown")
    }

    if path[at] == 'M' {
      start = (x, y)
      lines.push([])
    }

    lines[lines.size - 1].push(@on_page(x, y))
    at = end
  }

  lines
}

fn Element.lines(self, path: Str) -> Figure? {
  lines = @trace(path)
  if lines.is_empty() { return none }
  @figure(:lines(lines), Area.around(lines.flat_map(line => line)))
}

fn Element.shape(self) -> Figure? {
  match @name {
    "path" => @lines(@text("d"))
    "polyline" => @lines("M" + @text("points").replace(" ", "L"))
    "rect" => @figure(:box, @area(@number("x"), @number("y"), @number("width"), @number("height")))
    "circle" => {
      radius = @number("r")
      @figure(:disc, @area(-radius, -radius, 2 * radius, 2 * radius))
    }
    "svg" | "title" | "g" | "text" => none
    else => panic("an element is unknown")
  }
}

// Roughly a character's width in Helvetica or Arial, as a percentage of the font's size.
fn char_width(char: Char) -> Int {
  match char {
    'i' | 'j' | 'l' | '\'' => 22
    'f' | 't' | 'I' | ' ' | '.' | ',' | ':' => 28
    'r' => 33
    'c' | 'k' | 's' | 'v' | 'x' | 'y' | 'z' | 'J' => 50
    'm' | 'M' => 83
    'W' => 94
    'w' | 'A'..='Z' => 72
    else => 56
  }
}

fn Element.words(self, text: Str) -> Figure {
  size = @number("font-size", "16")
  weight = if @text("font-weight") == "bold" { 108 } else { 100 }
  width = text.char_list().sum(char => char_width(char)) * size * weight / 10_000
  left = @number("x") - match @text("text-anchor") {
    "middle" => width / 2
    "end" => width
    else => 0
  }

  ascent = size * 3 / 4
  descent = if text.bytes.any(byte => "gjpqy,".has(byte)) { size / 4 } else { 0 }
  @figure(:words(text), @area(left, @number("y") - ascent, width, ascent + descent))
}

// Paints pages from left to right, as if they were on one sheet.
pub fn paint_side_by_side(svgs: [Text]) -> Picture {
  var whole = paint(svgs[0])
  for svg in svgs[1..] {
    next = paint(svg, left: whole.area.right)
    whole.area.right = next.area.right
    whole.figures[0].area = whole.area
    whole.figures += next.figures[1..]
  }

  whole
}

pub fn paint(svg: Str, left: Int = 0) -> Picture {
  var open: List<Element> = [Element { origin: Point { x: left, y: 0 } }]
  var figures = List<Figure>(), root: Element? = none
  for token in html.tokens(svg) {
    parent = open[open.size - 1]
    match token {
      :start(tag) => {
        element = parent.child(tag)
        if element.name == "svg" { root = element }
        if element.shape() is some(figure) { figures.push(figure) }
        if not tag.is_self_closing { open.push(element) }
      }
      :end(name) => {
        expect name == parent.name
        _ = open.pop()
      }
      :text(text) if parent.name == "text" => figures.push(parent.words(text))
      else => {}
    }
  }

  expect open.size == 1
  outer = root else panic("it's an SVG")
  Picture { size: "{outer.text("width")} {outer.text("height")}", area: outer.viewport(), figures }
}

fn Element.viewport(self) -> Area {
  expect @text("xmlns") == "http://www.w3.org/2000/svg"
  (width, height) = (@side("width"), @side("height"))
  expect numbers(@text("viewbox")) == [0, 0, width, height]
  @area(0, 0, width, height)
}

// A page that's sized in millimetres has to have this many units in each.
pub const units_per_mm = 30

fn Element.side(self, name: Str) -> Int {
  written = @text(name)
  if written.strip_suffix("mm") is some(length) {
    multiplied(length, units_per_mm)
  } else {
    @number(name)
  }
}

test "a figure is moved, turned and colored by the groups around it" {
  [figure] = paint("""
    <svg xmlns='http://www.w3.org/2000/svg' width='90' height='90' viewBox='0 0 90 90'>
    <g transform='translate(40 0)' fill='#0000ff'><g transform='translate(0 20)'>
    <path d='M0 0h10V5Z' transform='rotate(90)'/>
    </g></g></svg>
    """).figures
    else panic("there's one figure")
  expect figure.area == Area { left: 35, top: 20, right: 40, bottom: 30 }
  expect figure.fill == Color { red: 0, green: 0, blue: 255 } and figure.stroke is none
}
