// Reads a finished page as a person would, by its shapes and where they are. It knows nothing of
// the building that it was drawn from.
import ./grid { Place, Square }
import ./model { Model }
import ./picture { Area, Color, Figure, Picture, Point, paint }

pub type Symbol = entrance | goal | up | down | stop | skip | number

// A symbol, and the lettering that's painted on it.
pub data Icon { symbol: Symbol, figure: Figure, lettering: Figure? = none }

pub fn Icon.label(self) -> Text { @lettering?.text() else "" }

// A symbol that's on a plan.
pub data Seen { symbol: Symbol, place: Place, label: Text }

pub data Wing { tint: Color, places: Set<Place> }

pub data Page {
  pitch: Int,  // The size of a square.
  grounds: List<Area>,  // Each plan, with any room that it has for the entrance's arrow.
  plans: List<Area>,  // Each floor's outer wall, starting with floor 1.
  walls: Set<(Place, Place)> = Set(),  // The squares on its two sides, north or west first.
  icons: List<Icon> = [],  // Whether or not they're on a plan.
  lines: List<List<Place>> = [],
  // The square behind each, and the one that it points at.
  arrowheads: Set<(Place, Place)> = Set(),
  wings: List<Wing> = [],
  words: List<Figure> = [],  // All the text that isn't on a symbol.
}

// Goes by the shape alone, as on a page that's printed in black and white.
fn Figure.symbol(self) -> Symbol {
  lines = match @form {
    :disc => return :number
    :box => return :stop
    :lines(lines) => lines
    :words(_) => panic("words aren't a symbol")
  }

  corners = Set.of(lines.flat_map(line => line))
  points_up = corners.count(corner => corner.y == @area.top) == 1
  points_down = corners.count(corner => corner.y == @area.bottom) == 1
  match (corners.size, points_up, points_down) {
    (4, false, false) if lines.size == 2 => :skip
    (5, true, false) => :up
    (5, false, true) => :down
    (7, true, false) => :entrance
    (10, true, false) => :goal
    else => panic("a shape means nothing")
  }
}

// A plan is a thick wall, and its name is the first text above it.
fn find_plans(picture: Picture, pitch: Int) -> List<Area> {
  plans = picture.figures
    .filter(figure => figure.is_wall() and figure.stroke_width > pitch / 15)
    .map(wall => wall.area)
  for index, plan in plans {
    name = picture.figures
      .filter(
        figure => figure.form is :words(_)
          and figure.area.shares_columns(plan)
          and figure.area.top < plan.top
      )
      .max_by(figure => figure.area.bottom)
    expect name?.text() == "Floor {index + 1}"
  }

  plans
}

// A plan, and the row of squares to its south, where the entrance's arrow is.
fn with_forecourt(plan: Area, pitch: Int) -> Area { Area { ..plan, bottom: plan.bottom + pitch } }

pub fn Page.floor_of(self, area: Area) -> Int? {
  @grounds.find_where(grounds => grounds.encloses(area)).map(index => index + 1)
}

fn Page.place_at(self, point: Point, floor: Int) -> Place {
  plan = @plans[floor - 1]
  (east, south) = (point.x - plan.left, point.y - plan.top)
  Square { x: east.floor_div(@pitch), y: south.floor_div(@pitch) }.on(floor)
}

pub fn Page.area_of(self, place: Place) -> Area {
  left = @plans[place.floor - 1].left + place.square.x * @pitch
  top = @plans[place.floor - 1].top + place.square.y * @pitch
  Area { left, top, right: left + @pitch, bottom: top + @pitch }
}

// The size of a square on a single run's page. It's the tests' own figure, and not the drawing's.
const single_pitch = 30

// A single run leaves a row free south of every plan, so that they're all the same size.
pub fn read_page(svg: Str) -> Page {
  picture = paint(svg)
  plans = find_plans(picture, single_pitch)
  grounds = plans.map(plan => with_forecourt(plan, single_pitch))
  read_figures(picture, Page { pitch: single_pitch, plans, grounds })
}

// Reads one page of a book, or two that lie open. A square is as long as any piece of wall.
pub fn read_open_book(picture: Picture) -> Page {
  wall = picture.figures.first_where(figure => figure.is_wall()) else panic("there's a plan")
  :lines(pieces) = wall.form else panic("a wall is made of lines")
  [from, to] = pieces[0] else panic("a piece of wall is straight")
  pitch = to.x - from.x + to.y - from.y
  plans = find_plans(picture, pitch)

  // Room is scarce in a book, so only floor 1 has a row free to its south, for the arrow. On any
  // other floor, what's there is a list and not part of the plan.
  grounds = [with_forecourt(plans[0], pitch)] + plans[1..]
  read_figures(picture, Page { pitch, plans, grounds })
}

fn read_figures(picture: Picture, take page: Page) -> Page {
  for figure in picture.figures[1..] {
    match figure.form {
      :words(_) => page.read_words(figure)
      :lines(lines) if figure.is_wall() => page.read_walls(lines, figure)
      :lines(lines) if figure.is_tint() => page.read_wing(lines, figure)
      :lines(lines) if figure.fill is none => page.read_trail(lines, figure)
      :lines(lines) if lines[0].size == 4 => page.read_arrowhead(lines[0][..3], figure)
      else => page.icons.push(Icon { symbol: figure.symbol(), figure })
    }
  }

  page
}

fn Page.floor_under(self, figure: Figure) -> Int {
  @floor_of(figure.area) else panic("it's on a plan")
}

fn Page.read_words(edit self, figure: Figure) {
  if @icons.last() is some(icon)
      and icon.lettering is none
      and icon.figure.area.encloses(figure.area) {
    @icons[@icons.size - 1].lettering = figure
  } else {
    @words.push(figure)
  }
}

fn Page.read_walls(edit self, lines: [List<Point>], figure: Figure) {
  floor = @floor_under(figure)
  for line in lines {
    after = @place_at(line[0], floor)
    square = @area_of(after)
    corner = Point { x: square.left, y: square.top }
    is_north = line == [corner, Point { ..corner, x: square.right }]
    expect is_north or line == [corner, Point { ..corner, y: square.bottom }]
    before = if is_north { after.square.shifted(0, -1) } else { after.square.shifted(-1, 0) }
    @walls.add((before.on(floor), after))
  }
}

fn Page.read_wing(edit self, tiles: [List<Point>], figure: Figure) {
  floor = @floor_under(figure)
  places = tiles.map(tile => @place_at(Area.around(tile).center(), floor))
  expect tiles.map(tile => Area.around(tile)) == places.map(place => @area_of(place))
  expect tiles.all(tile => Set.of(tile).size == 4)
  @wings.push(Wing { tint: figure.fill else panic("a tint is filled"), places: Set.of(places) })
}

fn Page.read_trail(edit self, lines: [List<Point>], figure: Figure) {
  floor = @floor_under(figure)
  for line in lines {
    places = line.map(point => @place_at(point, floor))
    expect line == places.map(place => @area_of(place).center())
    @lines.push(places)
  }
}

// An arrowhead's tip is the corner that's in line with the middle of the other two.
fn Page.read_arrowhead(edit self, corners: [Point], figure: Figure) {
  floor = @floor_under(figure)
  middle = figure.area.center()
  [tip] = corners.filter(corner => corner.x == middle.x or corner.y == middle.y)
    else panic("it has one tip")
  base = Area.around(corners.filter(corner => corner != tip)).center()
  @arrowheads.add((@place_at(base, floor), @place_at(tip, floor)))
}

// The square that a symbol is on, unless it's in a list or a legend.
pub fn Page.place_of(self, icon: Icon) -> Place? {
  @place_at(icon.figure.area.center(), try @floor_of(icon.figure.area))
}

pub fn Page.marks(self) -> List<Seen> {
  @icons.filter_map(icon => Seen {
    symbol: icon.symbol,
    place: try @place_of(icon),
    label: icon.label(),
  })
}

pub fn Page.marks_of(self, symbols: [Symbol]) -> List<Seen> {
  @marks().filter(mark => symbols.has(mark.symbol))
}

pub fn Page.has_wall(self, here: Place, next: Place) -> Bool {
  @walls.has((here, next)) or @walls.has((next, here))
}

pub fn Page.says(self, text: Str) -> Bool { @words.any(figure => figure.text() == text) }

// The symbols that aren't on a plan, each with the words to its right.
pub fn Page.entries(self) -> List<(Icon, Figure)> {
  @icons.filter(icon => @place_of(icon) is none).map(icon => {
    area = icon.figure.area
    caption = @words
        .filter(
          figure => figure.area.shares_rows(area)
            and area.right <= figure.area.left < area.right + @pitch
        )
        .first()
      else panic("a symbol has a caption")
    (icon, caption)
  })
}

// A key's list of legs, which is read down each column in turn.
pub fn Page.listed_legs(self) -> List<(Icon, Figure)> {
  @entries()
    .filter(((icon, _)) => icon.symbol is :number)
    .sorted_by(((icon, _)) => (icon.figure.area.left, icon.figure.area.top))
}

// Where a reader could go: through any gap in the walls, and between landings with the same letter.
pub fn Page.model(self) -> Model {
  [arrow] = @marks_of([:entrance]) else panic("there's one entrance")
  [star] = @marks_of([:goal]) else panic("there's one goal")
  entrance = arrow.place.square.shifted(0, -1).on(arrow.place.floor)
  landings = @marks_of([:up, :down, :stop])

  var links = List<(Place, Place)>(), visited = Set<Place>(), waiting: List<Place> = [entrance]
  while waiting.pop() is some(here) {
    if visited.has(here) { continue }
    visited.add(here)
    if visited.size > 10_000 { panic("there's a hole in the outer wall") }

    var exits = here.neighbors().filter(next => next != arrow.place and not @has_wall(here, next))

    if landings.first_where(mark => mark.place == here) is some(landing) {
      exits += landings.filter(mark => mark.label == landing.label).map(mark => mark.place)
    }

    links += exits.map(next => (here, next))
    waiting += exits
  }

  Model { links, entrance, goal: star.place }
}
