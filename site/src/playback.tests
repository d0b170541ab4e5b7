// Ways to play a round with no page, which the tests share. They go by the round's own rules, which
// the search doesn't use, and share nothing with `moves_for` in verdict.stet, which they check.
import random { Rng }
import ./journal { Journal, Move }
import ./levels { Level }
import ./round { Round }
import ./sky { Winch }
import ./solver { Outcome, Search }
import ./verdict { Verdict }

pub fn solve(round: Round) -> Outcome? {
  var search = Search(round)
  search.advance(20_000)
  search.outcome
}

pub fn solution(round: Round) -> List<Winch> {
  some(:solved(winches)) = solve(round) else panic("it wasn't solved")
  winches
}

// Walks to an island. With `delivers`, she first takes every letter that she can.
fn roam_to(edit journal: Journal, island: Size, delivers: Bool = true) {
  stops: List<Size> = if delivers { journal.round.waiting + [island] } else { [island] }
  for stop in stops {
    for bridge in journal.round.routes()[stop] else [] { _ = journal.make(:cross(bridge)) }
  }
}

// The start, and the position after each winch.
fn play_back(start: Round, winches: [Winch], delivers: Bool) -> List<Journal> {
  var journal = Journal(start)
  var positions: List<Journal> = [journal]
  for winch in winches {
    roam_to(edit journal, winch.island, delivers: delivers)
    expect journal.round.carrier == winch.island
    expect journal.make(:winch(winch.shorten, winch.lengthen))
    positions.push(journal)
  }

  positions
}

// Makes the winches, delivers what she can, and goes home if she can.
pub fn played(start: Round, winches: [Winch]) -> Journal {
  var journal = copy play_back(start, winches, delivers: true)[winches.size]
  roam_to(edit journal, start.places.find(:post_office) else panic("there's no Post Office"))
  journal
}

// The moves that finish a round in the fewest winches, or none at all if it can't be finished.
pub fn way_to_finish(round: Round) -> List<Move> {
  some(:solved(winches)) = solve(round) else return []
  played(round, winches).moves
}

// She only walks to where she winches, so that as many letters as possible are waiting.
pub fn on_the_way_to_par(level: Level) -> List<Journal> {
  play_back(level.start(), solution(level.start()), delivers: false)
}

// A slow model of the search: whether any sequence of this many winches finishes the round. It
// remembers no positions.
pub fn can_finish_in(start: Round, winches: Int) -> Bool {
  if played(start, []).round.is_finished() { return true }
  if winches == 0 { return false }
  for island, route in start.routes() {
    if route is none { continue }
    var there = Journal(start)
    roam_to(edit there, island)
    for shorten in 0..start.sky.bridges.size {
      for lengthen in 0..start.sky.bridges.size {
        var round = copy there.round
        round.winch(shorten, lengthen) catch _ { continue }
        if can_finish_in(round, winches - 1) { return true }
      }
    }
  }

  false
}

// Any lawful move, if there is one.
pub fn random_move(journal: Journal, edit rng: Rng) -> Move? {
  var moves = List<Move>()
  for bridge in 0..journal.round.sky.bridges.size {
    moves.push(:cross(bridge))
    for other in 0..journal.round.sky.bridges.size { moves.push(:winch(bridge, other)) }
  }

  rng.shuffle(edit moves)
  moves.first_where(move => {
    var trial = copy journal
    trial.make(move)
  })
}

// Gives a bridge as much rope as the Post Office can winch in, so that it hangs as low as it will.
pub fn sagging(level: Level, bridge: Size) -> Journal {
  var journal = Journal(level.start())
  for _ in 0..3 {
    for shorten in 0..journal.round.sky.bridges.size { _ = journal.make(:winch(shorten, bridge)) }
  }

  journal
}

pub fn verdict_on(start: Round, patience: Size) -> Verdict {
  var search = Search(start)
  search.advance(patience)
  Verdict.of(search)
}
