// Looks after the shelf of made rounds: adding one, and asking before one is updated or removed.
import widgets/dialog
import widgets/toasts
import ./levels { Level, levels }
import ./made { Made, Snapshot }
import ./play
import ./saved
import ./workshop

// Returns the round as it's played.
pub fn add(round: Made) -> Level {
  saved.shelve(round)
  playable(round)
}

fn playable(round: Made) -> Level {
  round.level() else panic("a round with a par couldn't be read")
}

// Gives a round a new version, and goes from the workshop to playing that.
pub action ask_to_update(level: Level, version: Made) {
  skip if running

  seen = saved.snapshot_of(level.id) else return
  if not await confirm("Replace", seen) { return }
  if not saved.update_made(seen, version) { return say_it_has_changed() }
  workshop.leave_to_play(playable(version))
}

pub action ask_to_remove(level: Level) {
  skip if running

  seen = saved.snapshot_of(level.id) else return
  if not await confirm("Remove", seen, detail: "Its moves and its result will go too.") { return }
  if not saved.remove_made(seen) { return say_it_has_changed() }
  if seen.id == play.level.id { play.open(levels[0]) }
}

fn confirm(verb: Str, seen: Snapshot, detail: Str = "") -> Bool {
  await dialog.confirm(
    "{verb} “{seen.round.sketch.title}”?",
    detail: detail,
    accept: verb,
    is_destructive: true,
  )
}

// Another tab may change the round while the question is open.
fn say_it_has_changed() {
  toasts.show("That round has changed, so nothing was done.", kind: :warning, duration: 10s)
}
