// Where everything in a round is drawn.
import ./grid { Cell }
import ./layout { Screen }
import ./perspective { Lens, Point, mix }
import ./ropework { Ropework }
import ./round { Round }
import ./signage { Signage }
import ./sky { Sky }

pub data Scene {
  lens: Lens,
  is_compact: Bool,
  islands: List<Point>,
  bridges: List<Ropework>,
  signage: Signage,
  carrier: Point,
  frame: Frame,
}

// The part of the picture that's in view.
pub data Frame { left: F64, top: F64, right: F64, bottom: F64 }

// The frame takes in the sky at the start too, so that it doesn't zoom in at every haul.
pub fn Scene.of(round: Round, start: Sky, screen: Screen) -> Scene {
  (cells, lens) = (round.sky.islands, screen.lens())
  frame = frame_around((landmarks(start) + landmarks(round.sky)).map(cell => lens.middle_of(cell)))
  Scene {
    lens,
    is_compact: screen.is_compact(),
    islands: cells.map(cell => lens.middle_of(cell)),
    bridges: round.sky.bridges.map(bridge => Ropework.of(bridge, cells, lens)),
    signage: Signage.of(round, screen, frame),
    carrier: lens.middle_of(cells[round.carrier]),
    frame,
  }
}

pub fn Scene.badge_point(self, bridge: Size) -> Point {
  @bridges[bridge].badge_point(@signage.perches[bridge])
}

fn landmarks(sky: Sky) -> List<Cell> {
  corners = sky.bridges.map(it => grid.corner(sky.islands[it.first], sky.islands[it.last]))
  sky.islands + sky.rocks + corners
}

fn frame_around(points: [Point]) -> Frame {
  var frame = Frame { left: points[0].x, top: points[0].y, right: points[0].x, bottom: points[0].y }
  for point in points {
    frame.left = min(frame.left, point.x - 58.0)
    frame.right = max(frame.right, point.x + 58.0)
    frame.top = min(frame.top, point.y - 96.0)
    frame.bottom = max(frame.bottom, point.y + 96.0)
  }

  frame
}

pub fn Frame.view_box(self) -> Text {
  [@left, @top, @right - @left, @bottom - @top].map(number => number.to_fixed(1)).join(" ")
}

pub fn Frame.middle(self) -> Point {
  Point { x: (@left + @right) / 2.0, y: (@top + @bottom) / 2.0 }
}

// The scene partway to another of the same level. `share` goes from 0 to 1.
pub fn Scene.toward(self, next: Scene, share: F64) -> Scene {
  Scene {
    lens: @lens,
    is_compact: @is_compact,
    islands: List.filled_by(@islands.size, i => @islands[i].toward(next.islands[i], share)),
    bridges: List.filled_by(@bridges.size, i => @bridges[i].toward(next.bridges[i], share)),
    signage: @signage.toward(next.signage, share),
    carrier: @carrier.toward(next.carrier, share),
    frame: Frame {
      left: mix(@frame.left, next.frame.left, share),
      top: mix(@frame.top, next.frame.top, share),
      right: mix(@frame.right, next.frame.right, share),
      bottom: mix(@frame.bottom, next.frame.bottom, share),
    },
  }
}
