// Finds the fewest winches that finish a round, by a breadth-first search. proofs/solver.stet shows
// that it misses no way to finish.
import ./journal { cannot_be_finished, needs_at_least }
import ./round { Round }
import ./sky { Winch }
import ./standing { Standing }

part proofs/solver

pub type Outcome = solved(winches: List<Winch>) | impossible

// `depth` is how many winches led here, and `came_by` has the position before the last of them.
type Position { standing: Standing, depth: Size, came_by: (Size, Winch)? }

// The positions that have been found, nearest first.
type Atlas { positions: List<Position> = [], seen: Set<Standing> = Set() }
  claim every standing in @seen {
    any position in @positions { position.standing == standing }
  }
  claim every later, position in @positions {
    every earlier in 0..later { @positions[earlier].depth <= position.depth }
  }
  claim every i, position in @positions {
    match position.came_by {
      none => position.depth == 0
      some((before, _)) => before < i and position.depth == @positions[before].depth + 1
    }
  }

// A search that's done a part at a time, so that a page can go on drawing meanwhile.
pub type Search {
  pub readonly start: Round,
  home: Size,
  atlas: Atlas,
  pub readonly explored: Size = 0,
  pub readonly outcome: Outcome?,
}
  // No lawful moves finish a round that's called impossible.
  claim if @outcome is some(:impossible) { cannot_be_finished(@start) }
  // No lawful moves finish it in fewer winches than were found.
  claim if @outcome is some(:solved(winches)) { needs_at_least(@start, winches.size) }
  claim if @outcome is none { is_under_way(@start, @home, @atlas.positions, @explored) }

pub fn Search.new(round: Round) -> Search {
  claim result.start == round

  home = round.places.find(:post_office) else panic("there's no Post Office")
  standing = Standing.of(round)
  outcome: Outcome? = if standing.is_finished(home) { :solved([]) } else { none }
  atlas = Atlas {
    positions: [Position { standing, depth: 0, came_by: none }],
    seen: Set.of([standing]),
  }

  proof winches_only_add_up(round)
  Search { start: round, home, atlas, outcome }
}

// Whether walking won't finish the round, and every winch would be refused.
pub fn is_jammed(round: Round) -> Bool {
  claim if result { cannot_be_finished(round) }

  var search = Search(round)
  search.advance(1)
  if search.outcome is not none or search.explored < search.atlas.positions.size { return false }
  proof nothing_is_missed(round, search.home, search.atlas.positions, search.explored)
  true
}

// Tries every winch from up to `count` more positions.
pub fn Search.advance(edit self, count: Size) {
  claim @start == old @start

  for _ in 0..count {
    if @outcome is not none { return }
    @explore_next()
  }
}

fn Search.explore_next(edit self) {
  proved require @outcome is none
  claim @start == old @start

  // No way to finish is as short as the next position is deep, so one that's a winch on is the
  // best.
  proof nothing_is_missed(@start, @home, @atlas.positions, @explored)
  if @explored == @atlas.positions.size {
    @outcome = :impossible
    return
  }

  if @atlas.explore(@explored, @home) is some(finish) {
    @outcome = :solved(@atlas.winches_to(finish))
  }

  @explored += 1
}

// Adds the new positions that are one winch on from this one. If one of them finishes the round, it
// stops there and returns its index.
fn Atlas.explore(edit self, index: Size, home: Size) -> Size? {
  proved require index < @positions.size
  proved require every position in @positions { position.depth <= @positions[index].depth + 1 }
  claim match result {
    some(finish) =>
      finish < @positions.size and @positions[finish].depth == (old @positions)[index].depth + 1
    none => grows_by_a_winch(old @positions, @positions, index, home)
      and is_explored((old @positions)[index], @positions)
  }

  from = copy @positions[index]
  winches = from.standing.winches()
  for tried, winch in winches {
    invariant grows_by_a_winch(old @positions, @positions, index, home)
    invariant every earlier in winches[..tried] {
      if from.standing.allows(earlier) { is_followed(from, earlier, @positions) }
    }

    standing = from.standing.after(winch) else continue
    if @seen.has(standing) { continue }
    @seen.add(standing)

    is_finished = standing.is_finished(home)
    @positions.push(Position { standing, depth: from.depth + 1, came_by: (index, winch) })
    if is_finished { return @positions.size - 1 }
  }

  none
}

fn Atlas.winches_to(self, last: Size) -> List<Winch> {
  proved require last < @positions.size
  claim result.size == @positions[last].depth

  var winches = List<Winch>(), index = last
  while @positions[index].came_by is some((before, winch)) {
    winches.push(winch)
    index = before
  }

  winches.reversed()
}
