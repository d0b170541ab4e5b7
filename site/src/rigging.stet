// How islands pull on each other through their bridges.
import ./grid { Cell, Heading, distance, progress }

// `first` and `last` are the islands at its ends, and `length` is how much rope it has.
pub data Bridge { first: Size, last: Size, length: Int }

pub fn Bridge.touches(self, island: Size) -> Bool { @first == island or @last == island }

pub fn Bridge.other_end(self, island: Size) -> Size {
  if @first == island { @last } else { @first }
}

// How far apart its ends are, when the islands are at `cells`.
pub fn Bridge.span(self, cells: [Cell]) -> Int { distance(cells[@first], cells[@last]) }

pub fn Bridge.is_tied(self, island_count: Size) -> Bool {
  @first < island_count and @last < island_count and @first != @last
}

// The way that the bridge sets out from one of its ends.
pub fn Bridge.heading_from(self, island: Size, cells: [Cell]) -> Heading {
  here = cells[island]
  corner = grid.corner(cells[@first], cells[@last])
  grid.heading_to(here, if corner == here { cells[@other_end(island)] } else { corner })
}

// The squares of the islands, and then of the rocks, and then those that bridges pass over.
pub spec fn occupied(cells: [Cell], rocks: [Cell], bridges: [Bridge]) -> [Cell] {
  cells + rocks + bridges.flat_map(bridge => grid.route(cells[bridge.first], cells[bridge.last]))
}

pub fn footprint(cells: [Cell], rocks: [Cell], bridges: [Bridge]) -> List<Cell> {
  claim result == occupied(cells, rocks, bridges)

  cells + rocks + bridges.flat_map(bridge => grid.between(cells[bridge.first], cells[bridge.last]))
}

// Where the islands are once those that are marked in `moving` have taken a step.
pub fn stepped(cells: [Cell], moving: [Bool], heading: Heading) -> List<Cell> {
  List.filled_by(cells.size, i => if moving[i] { cells[i].next(heading) } else { cells[i] })
}

// Whether `tower`, by taking a step, would overstretch the bridge if its other end stayed put.
pub fn Bridge.would_tow(self, tower: Size, cells: [Cell], heading: Heading) -> Bool {
  distance(cells[tower].next(heading), cells[@other_end(tower)]) > @length
}

// Whether the marked islands can take a step without overstretching a bridge to one that stays.
pub spec fn leaves_none_behind(
  moving: [Bool],
  heading: Heading,
  cells: [Cell],
  bridges: [Bridge],
) -> Bool {
  every bridge in bridges {
    (if moving[bridge.first] and not moving[bridge.last] {
      distance(cells[bridge.first].next(heading), cells[bridge.last]) <= bridge.length
    })
      and (if moving[bridge.last] and not moving[bridge.first] {
        distance(cells[bridge.first], cells[bridge.last].next(heading)) <= bridge.length
      })
  }
}

// Whether every way to move the hauled island without overstretching moves all the marked ones.
pub spec fn is_least(
  moving: [Bool],
  hauled: Size,
  heading: Heading,
  cells: [Cell],
  bridges: [Bridge],
) -> Bool {
  every others: List<Bool> {
    if others.size == cells.size
        and others[hauled]
        and leaves_none_behind(others, heading, cells, bridges) {
      every i in 0..cells.size {
        if moving[i] { others[i] }
      }
    }
  }
}

// Whether each marked island is behind the hauled one, or level with it.
pub spec fn are_behind(moving: [Bool], hauled: Size, heading: Heading, cells: [Cell]) -> Bool {
  every i, cell in cells {
    if moving[i] { progress(cell, heading) <= progress(cells[hauled], heading) }
  }
}

// Marks the hauled island, and each island that it tows, directly or through others.
pub fn convoy(hauled: Size, heading: Heading, cells: [Cell], bridges: [Bridge]) -> List<Bool> {
  proved require hauled < cells.size and every bridge in bridges { bridge.is_tied(cells.size) }

  // Any bridge that's too short is one that the hauled island's step will ease.
  proved require every bridge in bridges {
    bridge.span(cells) <= bridge.length
      or (bridge.touches(hauled) and not bridge.would_tow(hauled, cells, heading))
  }

  claim result.size == cells.size and result[hauled]
  claim are_behind(result, hauled, heading, cells)
  claim leaves_none_behind(result, heading, cells, bridges)
  claim is_least(result, hauled, heading, cells, bridges)

  var moving = List.filled(cells.size, false)
  moving[hauled] = true
  while next_towed(moving, heading, cells, bridges) is some(island) {
    decreases moving.count(is_moving => not is_moving)

    // Only what's behind gets towed, so the far end of the winched bridge never is.
    invariant are_behind(moving, hauled, heading, cells)
    invariant is_least(moving, hauled, heading, cells, bridges)

    moving[island] = true
  }

  moving
}

// An island that isn't moving yet, but has to.
fn next_towed(moving: [Bool], heading: Heading, cells: [Cell], bridges: [Bridge]) -> Size? {
  for bridge in bridges {
    if moving[bridge.first] == moving[bridge.last] { continue }
    tower = if moving[bridge.first] { bridge.first } else { bridge.last }
    if bridge.would_tow(tower, cells, heading) { return bridge.other_end(tower) }
  }

  none
}
