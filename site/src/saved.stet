// What the browser keeps between visits.
import storage
import ./levels { Level }
import ./scores { Scores }

live scores = storage.slot("winch-scores", Scores {})

pub fn best_at(level: Level) -> Int? { @scores.value.best.get(level.id) }

pub fn record_finish(level: Level, winches: Int) {
  @scores.change(it => it.record(level.id, winches))
}
