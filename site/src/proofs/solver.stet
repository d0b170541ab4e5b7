// Why the search misses no way to finish. Each round that lawful moves lead to is covered by a
// position that took no more winches, as far as the search has got.
part of solver

// Whether the list has what this winch leads to, and at no more than one winch deeper.
spec fn is_followed(from: Position, winch: Winch, positions: [Position]) -> Bool {
  any next in positions {
    next.depth <= from.depth + 1 and from.standing.leads_to(winch, next.standing)
  }
}

spec fn is_explored(from: Position, positions: [Position]) -> Bool {
  every winch: Winch {
    if from.standing.allows(winch) { is_followed(from, winch, positions) }
  }
}

// Whether `after` only adds unfinished positions, which are one winch deeper than the one at
// `index`.
spec fn grows_by_a_winch(before: [Position], after: [Position], index: Size, home: Size) -> Bool {
  index < before.size <= after.size
    and (every i, position in before { after[i] == position })
    and every i in before.size..after.size {
      after[i].depth == before[index].depth + 1 and not after[i].standing.is_done(home)
    }
}

// What's true of a search that has no outcome yet.
spec fn is_under_way(start: Round, home: Size, positions: [Position], explored: Size) -> Bool {
  start.places.find(:post_office) == home
    and explored <= positions.size
    and positions.size > 0
    and positions[0].depth == 0
    and positions[0].standing.covers(start)
    and (every position in positions { not position.standing.is_done(home) })
    and (every i in 0..explored { is_explored(positions[i], positions) })
    and every i in explored..positions.size {
      positions[explored].depth <= positions[i].depth <= positions[explored].depth + 1
    }
}

proof fn winches_only_add_up(start: Round) {
  claim needs_at_least(start, 0)

  prove every moves: List<journal.Move> {
    every rounds: List<Round> {
      if journal.is_play(start, moves, rounds) { rounds[moves.size].winches >= start.winches }
    }
  }
}

// One move from a round that's covered leads to a round that's covered.
proof fn move_is_covered(
  from: Position,
  positions: [Position],
  before: Round,
  move: journal.Move,
  after: Round,
) {
  require from.standing.covers(before) and journal.leads_to(before, move, after)
  require positions.has(from) and (move is :cross(_) or is_explored(from, positions))
  claim any next in positions {
    next.standing.covers(after) and next.depth - from.depth <= after.winches - before.winches
  }

  match move {
    :cross(_) => prove from.standing.covers(after)
    :winch(shorten, lengthen) => {
      winch = Winch { island: before.carrier, shorten, lengthen }
      prove is_followed(from, winch, positions)
      prove every next in positions {
        if from.standing.leads_to(winch, next.standing) { next.standing.covers(after) }
      }
    }
  }
}

// By induction on the moves. A winch is only made from a position that's shallow enough to have
// been explored.
proof fn play_is_covered(
  start: Round,
  home: Size,
  positions: [Position],
  explored: Size,
  moves: [journal.Move],
  rounds: [Round],
  made: Size,
) {
  require is_under_way(start, home, positions, explored) and journal.is_play(start, moves, rounds)
  require made <= moves.size
  require explored == positions.size
    or rounds[made].winches - start.winches <= positions[explored].depth
  claim rounds[made].places == start.places
  claim any position in positions {
    position.standing.covers(rounds[made])
      and position.depth <= rounds[made].winches - start.winches
  }

  if made > 0 {
    (before, move, after) = (rounds[made - 1], moves[made - 1], rounds[made])
    play_is_covered(start, home, positions, explored, moves, rounds, made - 1)
    if positions.find_where(
      it => it.standing.covers(before) and it.depth <= before.winches - start.winches
    ) is some(i) {
      move_is_covered(positions[i], positions, before, move, after)
    }
  }
}

// A finished round would be covered by a position that's done, and none is.
proof fn nothing_is_missed(start: Round, home: Size, positions: [Position], explored: Size) {
  require is_under_way(start, home, positions, explored)
  claim if explored == positions.size {
    cannot_be_finished(start)
  } else {
    needs_at_least(start, positions[explored].depth + 1)
  }

  prove every moves: List<journal.Move> {
    every rounds: List<Round> {
      if journal.is_play(start, moves, rounds)
          and (explored == positions.size
            or rounds[moves.size].winches - start.winches <= positions[explored].depth) {
        not rounds[moves.size].is_over()
      }
    }
  } by {
    play_is_covered(start, home, positions, explored, moves, rounds, moves.size)
  }
}
