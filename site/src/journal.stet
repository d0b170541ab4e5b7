// A round together with the moves that led to it. Only the moves are saved, so a round that's taken
// up again has been through the same rules as one that's played.
import json { Json }
import ./round { Round }

pub type Move = cross(Size) | winch(shorten: Size, lengthen: Size)
pub Move is Json

pub type Journal { pub readonly round: Round, pub readonly moves: List<Move> }

pub fn Journal.new(take start: Round) -> Journal { Journal { round: start, moves: [] } }

// Whether the rules allow a move. Nothing counts but the round as it stands.
pub spec fn is_lawful(round: Round, move: Move) -> Bool {
  not round.is_over() and match move {
    :cross(bridge) => round.allows_crossing(bridge)
    :winch(shorten, lengthen) => round.allows_winch(shorten, lengthen)
  }
}

// Whether a move is lawful, and `after` is the round that it gives.
pub spec fn leads_to(before: Round, move: Move, after: Round) -> Bool {
  not before.is_over() and match move {
    :cross(bridge) => before.crosses_to(bridge, after)
    :winch(shorten, lengthen) => before.winches_to(shorten, lengthen, after)
  }
}

// Returns false if the round is over, or if its rules don't allow the move.
pub fn Journal.make(edit self, move: Move) -> Bool {
  claim result == is_lawful(old @round, move)
  claim if result { leads_to(old @round, move, @round) }
  claim if result { @moves == old @moves + [move] } else { identical(self, old self) }
  claim if (old @round).is_finished() { not result }
  claim @round.sky.rope == old @round.sky.rope
  claim terminates

  if @round.is_finished() { return false }
  match move {
    :cross(bridge) => if bridge >= @round.sky.bridges.size or not @round.cross(bridge) {
      return false
    }
    :winch(shorten, lengthen) => @round.winch(shorten, lengthen) catch _ { return false }
  }

  @moves.push(move)
  true
}

// Whether the moves are all lawful from `start`, and `rounds` has it and each round that they give.
pub spec fn is_play(start: Round, moves: [Move], rounds: [Round]) -> Bool {
  rounds.size == moves.size + 1
    and rounds[0] == start
    and every i, move in moves { leads_to(rounds[i], move, rounds[i + 1]) }
}

pub spec fn cannot_be_finished(start: Round) -> Bool {
  every moves: List<Move> {
    every rounds: List<Round> {
      if is_play(start, moves, rounds) { not rounds[moves.size].is_over() }
    }
  }
}

// Whether every way to finish the round takes this many more winches, or more.
pub spec fn needs_at_least(start: Round, winches: Int) -> Bool {
  every moves: List<Move> {
    every rounds: List<Round> {
      if is_play(start, moves, rounds) and rounds[moves.size].is_over() {
        rounds[moves.size].winches - start.winches >= winches
      }
    }
  }
}

// Whether some lawful moves finish the round in just this many more winches.
pub spec fn can_be_finished_in(start: Round, winches: Int) -> Bool {
  any moves: List<Move> {
    any rounds: List<Round> {
      is_play(start, moves, rounds)
        and rounds[moves.size].is_over()
        and rounds[moves.size].winches - start.winches == winches
    }
  }
}
