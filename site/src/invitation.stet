// Opens the round in the link that began the visit. The link stays in the address, where a reload
// finds it, until the round is on the shelf or the player has been told why it can't be played.
import router
import url
import ./album
import ./help
import ./judging
import ./made { Made }
import ./play
import ./saved
import ./sketch { Sketch }
import ./verdict
import ./workshop

// What's become of the link, until its round is shelved or the notice is dismissed.
var notice: Text? = none

// The link's round, for as long as it's on its way to the shelf.
var awaited: Sketch? = none

// A browser allows marks in an address that url.parse would refuse.
live path = router.url.cut('#').0.cut('?').0
live query = router.url.cut('#').0.cut('?').1 else ""
live is_kept = sketch.is_link(@query)

// A link with this parameter only shelves its round. It's in the address to outlast a reload.
const shelve_only = "shelve"

task open_link {
  if not @is_kept { return }
  if Sketch.in_link(@query) is some(sent) {
    accept(sent)
  } else {
    @notice = "This link is damaged."
  }
}

action accept(sent: Sketch) {
  restart if running

  @awaited = sent
  @notice = verdict.working
  found = await judging.work_out(sent)
  :par(par) = found else {
    @awaited = none
    @notice = found.sentence()
    return
  }

  @notice = none
  round = Made { sketch: sent, par }
  if url.find_param(@query, shelve_only) is none {
    play.open_made(round)
  } else {
    saved.shelve(round)
  }

  // If the browser won't save the shelf, the link is all that a reload has.
  await until saved.is_shelf_saved
  settle()
}

// A notice has said nothing while it's out of sight.
task settle_once_told {
  run while @is_kept
    and @notice is not none
    and @awaited is none
    and not (workshop.is_open or album.is_open or help.is_open)

  while not Window.is_visible() { await Window.wait_for(["visibilitychange"]) }
  settle()
}

// Or a reload would open the link again, in place of the round that was last played.
fn settle() {
  @awaited = none
  set_query("")
}

fn set_query(ending: Str) {
  router.replace(Href.on_this_site(@path + ending) else Href.on_this_site("/{ending}") else "/")
}

// The link's round still goes on the shelf, but no longer takes the place of the one being played.
pub fn stand_aside() {
  if @awaited is some(sent) { set_query("?{sent.query()}&{shelve_only}=1") }
}

// The player has chosen a round, which also ends a notice that she has seen.
pub fn move_on() {
  stand_aside()
  if not @is_kept { @notice = none }
}

fn give_up() {
  accept.stop()
  @notice = none
  settle()
}

pub view Notice() {
  text = @notice else return

  <div class="link-notice">
    <p role="alert">{text}</p>
    <button class="small" on.click={give_up()}>
      if accept.running { "Cancel" } else { "Dismiss" }
    </button>
  </div>
}
