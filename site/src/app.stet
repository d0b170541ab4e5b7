import widgets/dialog
import ./album
import ./bookmark
import ./commands
import ./finish { Finish }
import ./help
import ./hints { Patience, UsualPatience }
import ./invitation
import ./made
import ./motion
import ./panels
import ./play
import ./saved
import ./scores
import ./sharing { BrowserCopier, Copier }
import ./sound
import ./stage { Stage }
import ./weather { Weather }
import ./workshop { Workshop }

// A result is only saved for the round that's being played.
claim never uses saved.record_finish except [play.award_any_stamp]
claim never uses scores.Scores.record except [saved.record_finish]

// No round is removed or replaced unless the player has said yes to a question that named it.
claim before saved.remove_made(seen) {
  dialog.confirm(title: "Remove “{seen.round.sketch.title}”?") returned true
}

claim before saved.update_made(seen, _) {
  dialog.confirm(title: "Replace “{seen.round.sketch.title}”?") returned true
}

claim never uses made.Shelf.remove except [saved.remove_made]
claim never uses made.Shelf.update except [saved.update_made]
claim never uses scores.Scores.forget except [saved.remove_made]
claim never uses bookmark.Bookmark.forget except [saved.remove_made]

with Patience = UsualPatience {}
with Copier = BrowserCopier {}

view Page() {
  shift = if workshop.is_open { made.shift } else { play.level.shift }

  <main
    class="game light shift-{shift.name}"
    on.pointerup={sound.wake()}
    on.keydown={if workshop.is_open { workshop.press(event) } else { commands.press(event) }}
  >
    <Weather/>
    if workshop.is_open { <Workshop/> } else { <Game/> }
    <sharing.Outcome/>
    <dialog.ConfirmDialog/>
  </main>
}

view Game() {
  <panels.Heading/>
  <commands.Toolbar/>
  <panels.Tally/>
  <Stage/>
  <footer class="paper airmail">
    <invitation.Notice/>
    <panels.Status/>
    <panels.RopeBar/>
  </footer>
  if play.round.is_finished() and motion.is_still { <Finish/> }
  if album.is_open { <album.Album/> }
  if help.is_open { <help.Help/> }
}
