// Reads the start of a round from a chart, which is a drawing and a list of bridges.
//
// In the drawing, squares are separated by spaces. A place's symbol is an island, and is a capital
// if it's anchored. `#` is a rock, and `.` is open sky. A bridge is written as the symbols of its
// first and last ends and then its length, as in "pc3".
import ./grid { Cell }
import ./places { Place }
import ./rigging { Bridge }
import ./round { Round }
import ./sky { Sky }

pub fn read(drawing: Str, bridge_list: Str) -> Round? {
  (sky, places) = try read_sky(drawing, bridge_list)
  Round.of(sky, places)
}

// The archipelago, and what stands on each island. It needn't have a Post Office.
pub fn read_sky(drawing: Str, bridge_list: Str) -> (Sky, List<Place>)? {
  var places = List<Place>(), islands = List<Cell>(), anchors = List<Size>(), rocks = List<Cell>()
  for y, line in drawing.lines() {
    for x, square in line.words().list() {
      if square == "." { continue }
      if square == "#" {
        rocks.push(Cell { x, y })
        continue
      }

      place = try place_for(square.lower_ascii())
      if places.has(place) { return none }
      if square != place.symbol { anchors.push(islands.size) }
      places.push(place)
      islands.push(Cell { x, y })
    }
  }

  var bridges = List<Bridge>()
  for word in bridge_list.words() { bridges.push(try read_bridge(word, places)) }
  (try Sky.of(islands, anchors, rocks, bridges), places)
}

fn place_for(symbol: Str) -> Place? { Place.all.first_where(place => place.symbol == symbol) }

fn read_bridge(word: Str, places: [Place]) -> Bridge? {
  first = try places.find_where(place => word.starts_with(place.symbol))
  rest = try word.strip_prefix(places[first].symbol)
  last = try places.find_where(place => rest.starts_with(place.symbol))
  length = try rest.strip_prefix(places[last].symbol)
  Bridge { first, last, length: try length.to_int() }
}
