// The archipelago, and the one way to change it, which is a winch.
import ./grid { Cell, Heading, are_distinct }
import ./rigging { Bridge, footprint, occupied }

// Islands and bridges are known by their places in these lists.
pub type Sky {
  pub readonly islands: List<Cell>,
  pub readonly anchors: List<Size>,
  pub readonly rocks: List<Cell>,
  pub readonly bridges: List<Bridge>,
  pub readonly rope: Int,
}
  claim every bridge in @bridges { bridge.is_tied(@islands.size) }
  // The bridges share out all of the rope.
  claim @bridges.sum(bridge => bridge.length) == @rope
  // No bridge spans more than its length.
  claim every bridge in @bridges { bridge.span(@islands) <= bridge.length }
  // No two things share a square, whether they're islands, rocks or bridges.
  claim are_distinct(occupied(@islands, @rocks, @bridges))
  claim are_distinct(@islands) and every island in @islands { not @rocks.has(island) }

// Returns none if the parts would break a rule.
pub fn Sky.of(islands: [Cell], anchors: [Size], rocks: [Cell], bridges: [Bridge]) -> Sky? {
  claim if result is some(sky) {
    sky.islands == islands
      and sky.anchors == anchors
      and sky.rocks == rocks
      and sky.bridges == bridges
  }

  if not bridges.all(bridge => bridge.is_tied(islands.size)) { return none }
  if not bridges.all(bridge => bridge.span(islands) <= bridge.length) { return none }
  if grid.first_repeat(footprint(islands, rocks, bridges)) is not none { return none }
  Sky { islands, anchors, rocks, bridges, rope: bridges.sum(bridge => bridge.length) }
}

// One move. The winch on `island` takes a length of rope from one bridge, and gives it to another.
pub data Winch { island: Size, shorten: Size, lengthen: Size }

pub type Refusal = impossible | anchored(island: Size) | collision(at: Cell)

// Whether the winch names two different bridges, and stands at an end of the one to shorten.
pub fn Sky.can_rig(self, winch: Winch) -> Bool {
  // `pull` requires this, so a slip here would change what `allows` means as well.
  claim result
    == (@bridges.get(winch.shorten) is some(hauling)
      and (winch.island == hauling.first or winch.island == hauling.last)
      and @bridges.get(winch.lengthen) is not none
      and winch.lengthen != winch.shorten)

  winch.shorten < @bridges.size
    and winch.lengthen < @bridges.size
    and winch.shorten != winch.lengthen
    and @bridges[winch.shorten].touches(winch.island)
}

// What a winch would do if nothing stopped it.
pub data Pull { heading: Heading, moving: List<Bool>, islands: List<Cell>, bridges: List<Bridge> }

pub fn Sky.pull(self, winch: Winch) -> Pull {
  require @can_rig(winch)
  claim result.moving.size == @islands.size and result.islands.size == @islands.size
  claim every i, cell in @islands {
    result.islands[i] == if result.moving[i] { cell.next(result.heading) } else { cell }
  }

  claim every bridge in result.bridges {
    bridge.is_tied(@islands.size) and bridge.span(result.islands) <= bridge.length
  }

  claim moves_one_length(winch, @bridges, result.bridges)

  // Taking up slack moves nothing.
  claim if @slack(winch.shorten) > 0 { result.islands == @islands }

  // A taut bridge hauls the winch's island one square nearer to its far end, and stays taut.
  claim if @slack(winch.shorten) == 0 {
    result.moving[winch.island]
      and result.bridges[winch.shorten].span(result.islands) == @bridges[winch.shorten].length - 1
  }

  // It's hauled along its own leg of a bent bridge, onto the bridge's next square.
  claim if @slack(winch.shorten) == 0 {
    Bridge { first, last, length } = @bridges[winch.shorten]
    steps = if winch.island == first { 1 } else { length - 1 }
    result.islands[winch.island] == grid.along(@islands[first], @islands[last], steps)
  }

  // Nothing that's ahead of the hauled island moves.
  claim rigging.are_behind(result.moving, winch.island, result.heading, @islands)

  // An island is towed only when a bridge would otherwise overstretch.
  claim rigging.is_least(result.moving, winch.island, result.heading, @islands, result.bridges)

  var bridges = @bridges
  bridges[winch.shorten].length -= 1
  bridges[winch.lengthen].length += 1

  heading = @bridges[winch.shorten].heading_from(winch.island, @islands)
  moving = if @slack(winch.shorten) > 0 {
    List.filled(@islands.size, false)
  } else {
    rigging.convoy(winch.island, heading, @islands, bridges)
  }

  Pull { heading, moving, islands: rigging.stepped(@islands, moving, heading), bridges }
}

// Whether the rules allow a winch. It has to go from an end of one bridge to another bridge, and
// then only an anchor or a collision stops it.
pub spec fn Sky.allows(self, winch: Winch) -> Bool {
  hauling = @bridges.get(winch.shorten) else return false
  if winch.lengthen >= @bridges.size or winch.lengthen == winch.shorten { return false }
  if winch.island != hauling.first and winch.island != hauling.last { return false }
  @pull(winch) returns _
    and (every anchor in @anchors { @pull(winch).islands.get(anchor) == @islands.get(anchor) })
    and are_distinct(occupied(@pull(winch).islands, @rocks, @pull(winch).bridges))
}

// Whether a winch that's allowed leaves the sky as `after` has it, in every part.
pub spec fn Sky.winches_to(self, winch: Winch, after: Sky) -> Bool {
  @allows(winch)
    and after.islands == @pull(winch).islands
    and moves_one_length(winch, @bridges, after.bridges)
    and after.rope == @rope
    and after.rocks == @rocks
    and after.anchors == @anchors
}

// One length of rope goes from one bridge to the other, and none is made or lost.
pub spec fn moves_one_length(winch: Winch, before: [Bridge], after: [Bridge]) -> Bool {
  after.size == before.size and every i, was in before {
    change = if i == winch.shorten { -1 } else if i == winch.lengthen { 1 } else { 0 }
    after[i].length == was.length + change
      and after[i].first == was.first
      and after[i].last == was.last
  }
}

pub fn Sky.winch(edit self, winch: Winch) fails Refusal {
  // A winch is refused whole, and only if the rules don't allow it.
  claim succeeds == (old self).allows(winch)
  claim if fails { identical(self, old self) } else { (old self).winches_to(winch, self) }

  claim @rope == old @rope and @rocks == old @rocks and @anchors == old @anchors
  claim @islands.size == old @islands.size and @bridges.size == old @bridges.size

  // An anchored island never moves.
  claim every anchor in @anchors { @islands.get(anchor) == (old @islands).get(anchor) }

  if not @can_rig(winch) { fail Refusal.impossible }
  pull = @pull(winch)
  for anchor in @anchors {
    if pull.moving.get(anchor) == true { fail Refusal.anchored(anchor) }
  }

  if grid.first_repeat(footprint(pull.islands, @rocks, pull.bridges)) is some(cell) {
    fail Refusal.collision(cell)
  }

  @islands = pull.islands
  @bridges = pull.bridges
}

// How much more rope a bridge has than it needs. It's taut if that's 0.
pub fn Sky.slack(self, bridge: Size) -> Int {
  spec a = @islands[@bridges[bridge].first]
  spec b = @islands[@bridges[bridge].last]
  claim result == @bridges[bridge].length - (a.x - b.x).abs() - (a.y - b.y).abs() and result >= 0

  @bridges[bridge].length - @bridges[bridge].span(@islands)
}

pub fn Sky.is_straight(self, bridge: Size) -> Bool {
  grid.are_in_line(@islands[@bridges[bridge].first], @islands[@bridges[bridge].last])
}

pub spec fn Sky.is_taut_and_straight(self, bridge: Bridge) -> Bool {
  (a, b) = (@islands[bridge.first], @islands[bridge.last])
  (a.x == b.x or a.y == b.y) and (a.x - b.x).abs() + (a.y - b.y).abs() == bridge.length
}

pub fn Sky.is_walkable(self, bridge: Size) -> Bool {
  claim result == @is_taut_and_straight(@bridges[bridge])

  @slack(bridge) == 0 and @is_straight(bridge)
}
