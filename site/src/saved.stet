// What the browser keeps between visits.
import json { Json }
import storage
import ./journal { Move }
import ./levels { Level }
import ./round { Round }
import ./scores { Scores }

// The level that was last played, by its id, and the moves so far.
pub data Bookmark { level: Text = "", moves: List<Move> = [] }
Bookmark is Json

live scores = storage.slot("winch-scores", Scores {})
live bookmark = storage.slot("winch-bookmark", Bookmark {})

pub fn best_at(id: Str) -> Int? { @scores.value.best.get(id) }

pub fn record_finish(level: Level, round: Round) {
  // No stamp is given for a round that isn't finished, whichever handler asks.
  proved require round.is_over()

  @scores.change(it => it.record(level.id, round.winches))
}

pub fn last_place() -> Bookmark { @bookmark.value }

pub fn keep_place(level: Level, moves: [Move]) {
  @bookmark.set(Bookmark { level: level.id, moves })
}
