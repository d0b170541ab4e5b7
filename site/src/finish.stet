// The card that ends a round.
import widgets/dialog { Dialog }
import ./album
import ./invitation
import ./play
import ./saved
import ./scores { medal_for }
import ./stamp { Stamp }

// It's drawn for as long as the round is finished, so it opens again at the next finish.
pub view Finish() {
  var is_dismissed = false

  if @is_dismissed { return }

  (winches, par) = (play.round.winches, play.level.par)
  medal = medal_for(winches, par)
  best = saved.best_at(play.level.id) else winches

  <Dialog class="finish airmail" aria-label="Round finished" on.close={@is_dismissed = true}>
    <div class="award"><Stamp level={play.level} medal={medal}/></div>
    <h2>"{medal.title} stamp"</h2>
    <p>
      "Every letter delivered in {winches.with_noun("winch", "winches")}. "
      <br/>
      if winches == par { "It can't be done in fewer." } else { "It can be done in {par}." }
      if best < winches { " Your best is {best}." }
    </p>
    // A link may have led back here, and the card hides the page's own notice.
    <invitation.Notice/>
    <div class="choices">
      <button on.click={play.restart()}>"Play it again"</button>
      <Onward autofocus/>
    </div>
  </Dialog>
}

pub view Onward(...button) {
  next = play.level.next()
  <button
    class="primary"
    on.click={if next is some(level) { play.pick(level) } else { album.open() }}
    ...
  >
    if next is none { "See your stamps" } else { "Next round" }
  </button>
}
