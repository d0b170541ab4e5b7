// The squares of the sky. A distance is counted along the rows and columns, as a rope runs.

pub data Cell { x: Int, y: Int }

pub table Heading | dx: Int | dy: Int {
  north           | 0       | -1
  east            | 1       | 0
  south           | 0       | 1
  west            | -1      | 0
}

pub fn Cell.next(self, heading: Heading) -> Cell {
  claim (result.x - @x).abs() + (result.y - @y).abs() == 1
  claim progress(result, heading) == progress(self, heading) + 1

  Cell { x: @x + heading.dx, y: @y + heading.dy }
}

pub fn distance(a: Cell, b: Cell) -> Int { (a.x - b.x).abs() + (a.y - b.y).abs() }

pub fn are_in_line(a: Cell, b: Cell) -> Bool { a.x == b.x or a.y == b.y }

// How far along a square is, to someone who's traveling that way.
pub spec fn progress(cell: Cell, heading: Heading) -> Int {
  match heading {
    :north => -cell.y
    :east => cell.x
    :south => cell.y
    :west => -cell.x
  }
}

// A bridge runs along its first end's row to this square, and then along its other end's column.
pub fn corner(first: Cell, last: Cell) -> Cell { Cell { x: last.x, y: first.y } }

// The way to go from one square to another in the same row or column.
pub fn heading_to(from: Cell, to: Cell) -> Heading {
  if to.x > from.x { return :east }
  if to.x < from.x { return :west }
  if to.y > from.y { :south } else { :north }
}

// The square that a bridge has reached after this many steps from its first end.
pub fn along(first: Cell, last: Cell, steps: Int) -> Cell {
  claim if 0 <= steps <= distance(first, last) {
    distance(first, result) == steps
      and distance(result, last) == distance(first, last) - steps
      and (result.y == first.y or result.x == last.x)
  }

  across = min(steps, (last.x - first.x).abs())
  down = steps - across
  Cell {
    x: if last.x > first.x { first.x + across } else { first.x - across },
    y: if last.y > first.y { first.y + down } else { first.y - down },
  }
}

// The squares that a bridge passes over, without its two ends.
pub spec fn route(first: Cell, last: Cell) -> [Cell] {
  range_list(1, distance(first, last)).map(steps => along(first, last, steps))
}

pub fn between(first: Cell, last: Cell) -> List<Cell> {
  claim result == route(first, last)

  var cells = List<Cell>()
  for steps in 1..distance(first, last) { cells.push(along(first, last, steps)) }
  cells
}

// A square that's in the list twice, if there is one.
pub fn first_repeat(cells: [Cell]) -> Cell? {
  claim (result is none) == are_distinct(cells)
  claim if result is some(cell) { cells.has(cell) }

  for later in 0..cells.size {
    for earlier in 0..later {
      if cells[earlier] == cells[later] { return cells[later] }
    }
  }

  none
}

pub spec fn are_distinct(cells: [Cell]) -> Bool {
  every later in 0..cells.size {
    every earlier in 0..later { cells[earlier] != cells[later] }
  }
}
