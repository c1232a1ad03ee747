// Gathers each floor's plan and its list of elevators, for a single run or a book to lay out.
import markup
import ./building { Building }
import ./entry { Entry }
import ./layout { Block }
import ./plan
import ./shafts { Shaft }
import ./symbols { Mark }

pub data Floor { plan: Html, elevators: List<Block> }

// Starts with floor 1. `background` gives what goes under that floor's walls and marks.
pub fn gather(
  building: Building,
  labels: [Text],
  background: fn(Int) -> Html,
  draw_entry: fn(Entry) -> Block,
) -> List<Floor> {
  var floors = List<Floor>()
  for floor in 1..=building.floors {
    floors.push(Floor {
      plan: plan.draw(building, floor, labels, background(floor)),
      elevators: directory(building, floor, labels).map(entry => draw_entry(entry)),
    })
  }

  floors
}

// Says where each elevator that stops on this floor goes.
fn directory(building: Building, floor: Int, labels: [Text]) -> List<Entry> {
  shafts = building.shafts
  building.outline.squares
    .filter_map(square => shafts.find(square.on(floor)))
    .filter(index => Mark.of(shafts.all[index], floor) is :stop)
    .sorted_by(index => (labels[index].size, labels[index][..]))
    .map(index => Entry {
      icon: Mark.stop.draw(labels[index]),
      caption: other_stops(shafts.all[index], floor),
    })
}

fn other_stops(elevator: Shaft, floor: Int) -> Text {
  "to " + elevator.stops.filter(stop => stop != floor).map(stop => "{stop}").join(" or ")
}
