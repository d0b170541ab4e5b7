// Finds the fewest winches that finish a round, by a breadth-first search.
import ./round { Round }
import ./sky { Winch }
import ./standing { Standing }

pub type Outcome = solved(winches: List<Winch>) | impossible

// `came_by` has the position before this one, and the winch that led from there.
type Position { standing: Standing, came_by: (Size, Winch)? }

// A search that's done a part at a time, so that a page can go on drawing meanwhile.
pub type Search {
  home: Size,
  positions: List<Position> = [],
  seen: Set<Standing> = Set(),
  pub readonly explored: Size = 0,
  pub readonly outcome: Outcome? = none,
}

pub fn Search.new(round: Round) -> Search {
  var search = Search { home: round.places.find(:post_office) else panic("there's no Post Office") }
  search.add(Position { standing: Standing.of(round), came_by: none })
  search
}

// Whether walking won't finish the round, and every winch would be refused.
pub fn is_jammed(round: Round) -> Bool {
  var search = Search(round)
  search.advance(1)
  search.outcome is none and search.positions.size == 1
}

// Tries every winch from up to `count` more positions.
pub fn Search.advance(edit self, count: Size) {
  for _ in 0..count {
    if @outcome is not none { return }
    if @explored == @positions.size {
      @outcome = :impossible
      return
    }

    @explore(@explored)
    @explored += 1
  }
}

fn Search.explore(edit self, index: Size) {
  from = copy @positions[index].standing
  for winch in from.winches() {
    standing = from.after(winch) else continue
    @add(Position { standing, came_by: (index, winch) })
    if @outcome is not none { return }
  }
}

fn Search.add(edit self, take position: Position) {
  if @seen.has(position.standing) { return }
  @seen.add(position.standing)

  is_finished = position.standing.is_finished(@home)
  @positions.push(position)
  if is_finished { @outcome = :solved(@winches_to(@positions.size - 1)) }
}

fn Search.winches_to(self, last: Size) -> List<Winch> {
  var winches = List<Winch>(), index = last
  while @positions[index].came_by is some((before, winch)) {
    winches.push(winch)
    index = before
  }

  winches.reversed()
}
