// The shape of a bridge in the picture. A position on one is given in squares from its first end.
import ./grid { Cell }
import ./perspective { Lens, Point, Spot, mix, path_through }
import ./rigging { Bridge }

// A bridge is tied to the rim of an island, this far from its middle.
const inset = 0.25
const half_deck = 0.095
const plank_pitch = 0.08
const rail_height = 13.0

pub data Ropework { first: Spot, last: Spot, length: F64, lens: Lens }

pub fn Ropework.of(bridge: Bridge, islands: [Cell], lens: Lens) -> Ropework {
  Ropework {
    first: Spot.of(islands[bridge.first]),
    last: Spot.of(islands[bridge.last]),
    length: F64(bridge.length),
    lens,
  }
}

pub fn Ropework.toward(self, to: Ropework, share: F64) -> Ropework {
  Ropework {
    first: @first.toward(to.first, share),
    last: @last.toward(to.last, share),
    length: mix(@length, to.length, share),
    lens: @lens,
  }
}

// The length of the first leg, and so the position of the corner.
fn Ropework.across(self) -> F64 { (@last.x - @first.x).abs() }

fn Ropework.down(self) -> F64 { (@last.y - @first.y).abs() }

fn Ropework.span(self) -> F64 { @across() + @down() }

// 0 for a straight bridge and 1 for a bent one. It's in between while an island is on the move.
pub fn Ropework.bend(self) -> F64 { min(1.0, min(@across(), @down())) }

// How far the deck hangs below a straight line.
fn Ropework.sag(self, at: F64) -> F64 {
  share = ((at - inset) / (@span() - 2.0 * inset)).clamp(0.0, 1.0)
  slack = max(0.0, @length - @span())
  4.0 * share * (1.0 - share) * 88.0 * slack / (slack + 2.0)
}

// The ropes are gathered into a ring at a corner, which is why nobody can walk round one.
fn Ropework.openness(self, at: F64) -> F64 {
  1.0 - @bend() * max(0.0, 1.0 - (at - @across()).abs() / 0.3)
}

// A point of the deck. `side` goes from -1 at one edge to 1 at the other.
fn Ropework.point(self, at: F64, side: F64 = 0.0) -> Point {
  offset = side * half_deck * @openness(at)
  spot = if at < @across() {
    Spot { x: @first.x + at.copysign(@last.x - @first.x), y: @first.y + offset }
  } else {
    Spot { x: @last.x + offset, y: @first.y + (at - @across()).copysign(@last.y - @first.y) }
  }

  @lens.point(spot).raised(-@sag(at))
}

fn Ropework.rail_point(self, at: F64, side: F64) -> Point {
  @point(at, side: side).raised(rail_height * @openness(at))
}

// Evenly spaced positions from rim to rim, about `pitch` apart.
fn Ropework.stations(self, pitch: F64) -> List<F64> {
  open = @span() - 2.0 * inset
  gaps = (open / pitch).round().to_int_clamped(1, 500)
  List.filled_by(gaps + 1, i => inset + open * F64(i) / F64(gaps))
}

// The positions to draw a rope through, which include any corner.
fn Ropework.bends(self) -> List<F64> {
  var stations = @stations(plank_pitch)
  if inset < @across() < @span() - inset { stations.push(@across()) }
  stations.sort_with((a, b) => a < b)
  stations
}

pub fn Ropework.middle_line(self) -> Text { path_through(@bends().map(at => @point(at))) }

pub fn Ropework.rails(self) -> Text {
  [-1.0, 1.0].map(side => path_through(@bends().map(at => @rail_point(at, side)))).join("")
}

// The two ropes that the planks lie on, and the cords that hang those from the rails.
pub fn Ropework.cords(self) -> Text {
  var path = ""
  for side in [-1.0, 1.0] {
    path.add(path_through(@bends().map(at => @point(at, side: side))))
    for at in @stations(3.0 * plank_pitch) { path.add(@upright(at, side)) }
  }

  path
}

pub fn Ropework.posts(self) -> Text {
  [inset, @span() - inset].map(at => @upright(at, -1.0) + @upright(at, 1.0)).join("")
}

fn Ropework.upright(self, at: F64, side: F64) -> Text {
  path_through([@point(at, side: side), @rail_point(at, side)])
}

pub fn Ropework.planks(self) -> Text {
  half = 0.4 * plank_pitch
  var path = ""
  for at in @stations(plank_pitch) {
    if @openness(at) < 0.8 { continue }
    corners = [(at - half, -1.1), (at + half, -1.1), (at + half, 1.1), (at - half, 1.1)]
    path.add(path_through(corners.map(((along, side)) => @point(along, side: side))) + "Z")
  }

  path
}

pub fn Ropework.corner(self) -> Point { @point(@across()) }

// A place for a bridge's badge. `side` is 0 on the middle of the deck, and 1 or -1 at an edge.
pub data Perch { at: F64, side: F64 }

pub fn Perch.toward(self, to: Perch, share: F64) -> Perch {
  Perch { at: mix(@at, to.at, share), side: mix(@side, to.side, share) }
}

// Everywhere that the badge may go, from the best place, which is the middle of the longer leg.
pub fn Ropework.perches(self, sides: [F64] = [0.0, 0.7, -0.7, 1.4, -1.4]) -> List<Perch> {
  // A leg that ends at a corner has more room at that end.
  shift = 0.12 * @bend()
  best = if @across() >= @down() {
    @across() / 2.0 + shift
  } else {
    @across() + @down() / 2.0 - shift
  }

  var stations = [best] + @stations(plank_pitch / 2.0)
  stations.sort_with((a, b) => (a - best).abs() < (b - best).abs())
  sides.flat_map(side => stations.map(at => Perch { at, side }))
}

pub fn Ropework.badge_point(self, perch: Perch) -> Point { @point(perch.at, side: perch.side) }
