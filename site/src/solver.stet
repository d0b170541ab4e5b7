// Finds the fewest winches that finish a round, by a breadth-first search.
//
// Walking is free and can always be walked back, so the search supposes that after each winch the
// carrier visits every island that she can.
import ./round { Round }
import ./sky { Sky, Winch }

pub type Outcome = solved(winches: List<Winch>) | impossible

// A set of islands, with a bit for each. No chart has more islands than there are places.
type Islands = Int

fn only(island: Size) -> Islands { 1 << island }

fn includes(set: Islands, island: Size) -> Bool { set & only(island) != 0 }

// `came_by` has the position before this one, and the winch that led from there.
type Position { sky: Sky, reach: Islands, waiting: Islands, came_by: (Size, Winch)? }

// A search that's done a part at a time, so that a page can go on drawing meanwhile.
pub type Search {
  home: Size,
  positions: List<Position> = [],
  seen: Set<Text> = Set(),
  pub readonly explored: Size = 0,
  pub readonly outcome: Outcome? = none,
}

pub fn Search.new(round: Round) -> Search {
  var search = Search { home: round.places.find(:post_office) else panic("there's no Post Office") }
  search.add(round.sky, round.carrier, round.waiting.sum(only), none)
  search
}

// Whether walking won't finish the round, and every winch would be refused.
pub fn is_jammed(round: Round) -> Bool {
  var search = Search(round)
  search.advance(1)
  search.outcome is none and search.positions.size == 1
}

// Tries every winch from up to `count` more positions.
pub fn Search.advance(edit self, count: Size) {
  for _ in 0..count {
    if @outcome is not none { return }
    if @explored == @positions.size {
      @outcome = :impossible
      return
    }

    @explore(@explored)
    @explored += 1
  }
}

fn Search.explore(edit self, index: Size) {
  from = copy @positions[index]
  for winch in winches_within(from.sky, from.reach) {
    var sky = copy from.sky
    sky.winch(winch) catch _ { continue }
    @add(sky, winch.island, from.waiting, (index, winch))
    if @outcome is not none { return }
  }
}

fn Search.add(edit self, take sky: Sky, carrier: Size, waiting: Islands, came_by: (Size, Winch)?) {
  reach = reach_from(carrier, sky)
  position = Position { sky, reach, waiting: waiting & ~reach, came_by }
  key = position.key()
  if @seen.has(key) { return }
  @seen.add(key)

  is_finished = position.waiting == 0 and includes(reach, @home)
  @positions.push(position)
  if is_finished { @outcome = :solved(@winches_to(@positions.size - 1)) }
}

fn Search.winches_to(self, last: Size) -> List<Winch> {
  var winches = List<Winch>(), index = last
  while @positions[index].came_by is some((before, winch)) {
    winches.push(winch)
    index = before
  }

  winches.reversed()
}

// Two positions with the same key have the same futures.
fn Position.key(self) -> Text {
  var key = "{@reach} {@waiting}"
  for cell in @sky.islands { key.add(" {cell.x},{cell.y}") }
  for bridge in @sky.bridges { key.add(" {bridge.length}") }
  key
}

fn winches_within(sky: Sky, reach: Islands) -> List<Winch> {
  var winches = List<Winch>()
  for shorten, bridge in sky.bridges {
    for island in [bridge.first, bridge.last] {
      if not includes(reach, island) { continue }
      for lengthen in 0..sky.bridges.size {
        if lengthen != shorten { winches.push(Winch { island, shorten, lengthen }) }
      }
    }
  }

  winches
}

fn reach_from(island: Size, sky: Sky) -> Islands {
  var reach = only(island)
  loop {
    before = reach
    for i, bridge in sky.bridges {
      ends = only(bridge.first) | only(bridge.last)
      if reach & ends != 0 and sky.is_walkable(i) { reach |= ends }
    }

    if reach == before { return reach }
  }
}
