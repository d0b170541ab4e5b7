// The sky is seen from above one corner, so each square is drawn as a diamond.
import ./grid { Cell }

// How far apart neighboring squares are drawn. A tall window looks down more steeply. The
// workshop draws them closer, to get its whole grid on a phone.
pub table Lens | across: F64 | down: F64 {
  wide         | 116.0       | 66.0
  tall         | 84.0        | 104.0
  bench        | 76.0        | 70.0
}

// The size of the window and of the browser's font, in pixels.
pub data Screen { width: Int, height: Int, font: Int = 16 }

pub fn Screen.lens(self) -> Lens {
  if @width < @height { :tall } else { :wide }
}

// Whether it's as small as a phone's. The style sheets draw the same line.
pub fn Screen.is_compact(self) -> Bool { @width <= 640 or @height <= 520 }

// About how wide and high the picture's part of the window is, once style.css has set out the
// cards. Measuring it would move every page test into Chromium.
pub fn Screen.stage(self) -> (F64, F64) {
  // The cards grow with the font, so these are all as they would be with the usual one.
  across = @width * 16 / @font
  is_on_its_side = @height <= 520 and @height < @width and (@width - 180) * 16 / @font >= 381
  (beside, above_and_below) = if is_on_its_side {
    (381, 16)
  } else if across < 320 {
    (16, 400)
  } else if across < 360 {
    (16, 310)
  } else if across <= 860 {
    (16, 273)
  } else {
    (23, 204)
  }

  // The page scrolls sooner than give it less than 180.
  (width, height) = (@width - beside * @font / 16, @height - above_and_below * @font / 16)
  (F64(max(180, width)), F64(max(180, height)))
}

// A position in the picture.
pub data Point { x: F64, y: F64 }

// A position on the grid, which may be between squares.
pub data Spot { x: F64, y: F64 }

pub fn Spot.of(cell: Cell) -> Spot { Spot { x: F64(cell.x), y: F64(cell.y) } }

pub fn Lens.point(self, spot: Spot) -> Point {
  Point { x: (spot.x - spot.y) * @across, y: (spot.x + spot.y) * @down }
}

pub fn Lens.middle_of(self, cell: Cell) -> Point { @point(Spot.of(cell)) }

pub fn Point.raised(self, by: F64) -> Point { Point { x: @x, y: @y - by } }

// As it's written in a path.
pub fn Point.pair(self) -> Text { "{@x.to_fixed(1)} {@y.to_fixed(1)}" }

pub fn Point.translation(self) -> Text { "translate({@pair()})" }

pub fn path_through(points: [Point]) -> Text { "M" + points.map(point => point.pair()).join("L") }

pub fn mix(from: F64, to: F64, share: F64) -> F64 { from + (to - from) * share }

pub fn Point.toward(self, to: Point, share: F64) -> Point {
  Point { x: mix(@x, to.x, share), y: mix(@y, to.y, share) }
}

pub fn Spot.toward(self, to: Spot, share: F64) -> Spot {
  Spot { x: mix(@x, to.x, share), y: mix(@y, to.y, share) }
}
