// Whether a made round can be played, and at what par.
import ./journal { Journal, Move, can_be_finished_in, cannot_be_finished, is_play, needs_at_least }
import ./round { Round }
import ./sky { Winch }
import ./solver { Search }

pub type Verdict = incomplete | no_winch | too_hard | impossible | par(Int)

pub table Verdict.sentence(self) -> Text {
  :incomplete => "It needs a Post Office and a house."
  :no_winch   => "It needs no winch."
  :too_hard   => "It's too hard to work out."
  :impossible => "It can't be finished."
  :par(par)   => "Par {par}"
}

pub const working = "Working out the par…"

// Whether the round can be finished in this many winches, and in no fewer.
pub spec fn is_par(start: Round, winches: Int) -> Bool {
  can_be_finished_in(start, winches) and needs_at_least(start, winches)
}

// The verdict of a search that has gone as far as it's going to.
pub fn Verdict.of(search: Search) -> Verdict {
  claim if result is :par(par) { par > 0 and is_par(search.start, par) }
  claim if result is :no_winch { can_be_finished_in(search.start, 0) }
  claim if result is :impossible { cannot_be_finished(search.start) }
  claim (result is :too_hard) == (search.outcome is none)

  outcome = search.outcome else return :too_hard
  :solved(winches) = outcome else return :impossible

  // The search is proved to miss no shorter way. That its own way works is checked here.
  if winches_to_finish(search.start, moves_for(search.start, winches)) != winches.size {
    panic("the search's winches don't finish the round")
  }

  if winches.is_empty() { :no_winch } else { :par(winches.size) }
}

// How many winches these moves take, if they're all lawful and finish the round.
fn winches_to_finish(start: Round, moves: [Move]) -> Int? {
  claim if result is some(winches) { can_be_finished_in(start, winches) }

  var journal = Journal(start), rounds: List<Round> = [start]
  for made, move in moves {
    invariant is_play(start, moves[..made], rounds) and rounds[made] == journal.round

    if not journal.make(move) { return none }
    rounds.push(journal.round)
  }

  end = rounds[moves.size]
  if end.is_finished() { end.winches - start.winches } else { none }
}

// She delivers every letter that she can before each winch, and at the end goes home.
fn moves_for(start: Round, winches: [Winch]) -> List<Move> {
  var journal = Journal(start)
  for winch in winches {
    run_errands(edit journal)
    walk_to(edit journal, winch.island)
    _ = journal.make(:winch(winch.shorten, winch.lengthen))
  }

  run_errands(edit journal)
  journal.moves
}

// Each stop but the Post Office has a letter, so there are no more of them than islands.
fn run_errands(edit journal: Journal) {
  for _ in 0..journal.round.places.size {
    walk_to(edit journal, journal.round.next_stop() else return)
  }
}

fn walk_to(edit journal: Journal, island: Size) {
  for bridge in journal.round.routes()[island] else [] { _ = journal.make(:cross(bridge)) }
}
