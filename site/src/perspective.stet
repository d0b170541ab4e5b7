// The sky is seen from above one corner, so each square is drawn as a diamond.
import ./grid { Cell }

// How far apart neighboring squares are drawn. A tall window looks down more steeply. The
// workshop draws them closer, to get its whole grid on a phone.
pub table Lens | across: F64 | down: F64 {
  wide         | 116.0       | 66.0
  tall         | 84.0        | 104.0
  bench        | 76.0        | 70.0
}

// A position in the picture.
pub data Point { x: F64, y: F64 }

// A position on the grid, which may be between squares.
pub data Spot { x: F64, y: F64 }

pub fn Spot.of(cell: Cell) -> Spot { Spot { x: F64(cell.x), y: F64(cell.y) } }

pub fn Lens.point(self, spot: Spot) -> Point {
  Point { x: (spot.x - spot.y) * @across, y: (spot.x + spot.y) * @down }
}

pub fn Lens.middle_of(self, cell: Cell) -> Point { @point(Spot.of(cell)) }

pub fn Point.raised(self, by: F64) -> Point { Point { x: @x, y: @y - by } }

// As it's written in a path.
pub fn Point.pair(self) -> Text { "{@x.to_fixed(1)} {@y.to_fixed(1)}" }

pub fn Point.translation(self) -> Text { "translate({@pair()})" }

pub fn path_through(points: [Point]) -> Text { "M" + points.map(point => point.pair()).join("L") }

pub fn mix(from: F64, to: F64, share: F64) -> F64 { from + (to - from) * share }

pub fn Point.toward(self, to: Point, share: F64) -> Point {
  Point { x: mix(@x, to.x, share), y: mix(@y, to.y, share) }
}

pub fn Spot.toward(self, to: Spot, share: F64) -> Spot {
  Spot { x: mix(@x, to.x, share), y: mix(@y, to.y, share) }
}
