// Reads a finished SVG as a person would, knowing nothing of the building that it was drawn from.
import html
import ./grid { Place, Square }
import ./model { Model }

const pitch = 30

pub data Seen { class: Text, place: Place, label: Text = "" }

pub data Page {
  floors: Int = 0,
  walls: Set<(Place, Place)> = Set(),  // The squares on its two sides, north or west first.
  marks: List<Seen> = [],
  lines: List<List<Place>> = [],
  words: List<Text> = [],  // All the text that isn't on a plan.
}

fn numbers(text: Str) -> List<Int> {
  text.split_in(ascii_set("(), hv")).filter_map(word => word.to_int())
}

fn place_at(point: [Int], floor: Int) -> Place {
  Place { floor, square: Square { x: point[0] / pitch, y: point[1] / pitch } }
}

pub fn read_page(svg: Str) -> Page {
  var page = Page {}, depth_in_plan = 0, position: List<Int> = []
  for token in html.tokens(svg) {
    match token {
      :start(tag) if tag.get("class") == "plan" => {
        page.floors += 1
        depth_in_plan = 1
      }
      :start(tag) if depth_in_plan > 0 => {
        if tag.name == "g" { depth_in_plan += 1 }
        if tag.get("transform") is some(shift) { position = numbers(shift) }
        page.notice(tag, position)
      }
      :end(name) if name == "g" and depth_in_plan > 0 => depth_in_plan -= 1
      :text(text) if text.is_blank() => {}
      :text(text) if depth_in_plan > 0 => page.marks[page.marks.size - 1].label = text
      :text(text) => page.words.push(text)
      else => {}
    }
  }

  page
}

fn Page.notice(edit self, tag: html.Tag, position: [Int]) {
  class = tag.get("class") else return
  match class {
    "wing" => {}
    "walls" => for stroke in (tag.get("d") else panic("a path has data")).split('M') {
      if stroke.is_empty() { continue }
      after = place_at(numbers(stroke), @floors)
      (east, south) = if stroke.has('h') { (0, -1) } else { (-1, 0) }
      @walls.add((after.square.shifted(east, south).on(@floors), after))
    }
    "leg" => {
      points = tag.get("points") else panic("a line has points")
      @lines.push(points.words().map(point => place_at(numbers(point), @floors)))
    }
    else => @marks.push(Seen { class, place: place_at(position, @floors) })
  }
}

pub fn Page.marks_of(self, classes: [Str]) -> List<Seen> {
  @marks.filter(mark => classes.has(mark.class))
}

// Where a reader could go: through any gap in the walls, and between landings with the same letter.
pub fn Page.model(self) -> Model {
  [arrow] = @marks_of(["entrance"]) else panic("there's one entrance")
  [star] = @marks_of(["goal"]) else panic("there's one goal")
  entrance = arrow.place.square.shifted(0, -1).on(arrow.place.floor)
  landings = @marks_of(["up", "down", "stop"])

  var links = List<(Place, Place)>(), visited = Set<Place>(), waiting: List<Place> = [entrance]
  while waiting.pop() is some(here) {
    if visited.has(here) { continue }
    visited.add(here)
    if visited.size > 10_000 { panic("there's a hole in the outer wall") }

    var exits = here.neighbors().filter(next => {
      next != arrow.place and not @walls.has((here, next)) and not @walls.has((next, here))
    })

    if landings.first_where(mark => mark.place == here) is some(landing) {
      exits += landings.filter(mark => mark.label == landing.label).map(mark => mark.place)
    }

    links += exits.map(next => (here, next))
    waiting += exits
  }

  Model { links, entrance, goal: star.place }
}
