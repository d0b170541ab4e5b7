// What the browser keeps between visits.
import storage
import time { Date }
import ./bookmark { Bookmark }
import ./daily
import ./journal { Move }
import ./levels { Level }
import ./made { Made, Shelf, Snapshot }
import ./round { Round }
import ./scores { Scores }
import ./waking

live scores = storage.slot("winch-scores", Scores())
live place = storage.slot("winch-bookmark", Bookmark {})
live shelf = storage.slot("winch-shelf", Shelf())
live watch = waking.watch(on.wake: read_again())

fn read_again() {
  @shelf.read_again()
  @place.read_again()
  @scores.read_again()
}

pub fn best_at(id: Str) -> Int? { @scores.value.best.get(id) }

pub fn record_finish(level: Level, round: Round) {
  // No stamp is given for a round that isn't finished, whichever handler asks.
  proved require round.is_over()

  @scores.change(it => it.record(level, round))
}

pub fn last_level() -> Text { @place.value.level }

pub fn moves_in(level: Level) -> List<Move> { @place.value.moves_in(level.id) }

pub fn days_under_way() -> List<Date> { daily.under_way(@place.value) }

pub fn keep_place(level: Level, moves: [Move]) { @place.change(it => it.keep(level.id, moves)) }

pub fn made_with(id: Str) -> Made? { @shelf.value.find(id) }

pub fn latest_version(id: Str) -> Made? { @shelf.value.latest(id) }

pub fn snapshot_of(id: Str) -> Snapshot? { @shelf.value.snapshot(id) }

pub fn shelve(made: Made) { @shelf.change(it => it.add(made)) }

pub live is_shelf_saved = not @shelf.has_failed

// Moves and results stay under the id that they were played under. Returns false if the round has
// changed since it was seen.
pub fn update_made(seen: Snapshot, made: Made) -> Bool {
  @shelf.change(it => it.update(seen, made))
}

// The latest to be added is first.
pub live made_levels = @shelf.value.rounds.filter_map(it => it.level()).reversed()

// The shelf goes first, so that another tab leaves the round before its moves and result are gone.
// Returns false if the round has changed since it was seen.
pub fn remove_made(seen: Snapshot) -> Bool {
  if not @shelf.change(it => it.remove(seen)) { return false }
  @place.change(it => it.forget(seen.id))
  @scores.change(it => it.forget(seen.id))
  true
}
