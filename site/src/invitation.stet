// Opens the round in the link that began the visit. The link stays in the address, where a reload
// finds it, until the round is on the shelf or the player has been told why it can't be played.
import router
import url
import ./album
import ./help
import ./judging
import ./made { Made }
import ./play
import ./saved
import ./shelving
import ./sketch { Sketch }
import ./verdict
import ./workshop

// A link with a par goes from `working_out` to `saving`, and any other to `refused` and then
// `told`. It's in the address unless it's `told` or `gone`.
type LinkState =
  | working_out(Sketch)    // The search for its par is under way.
  | saving(Sketch)         // Its round is on the shelf, which the browser has yet to save.
  | refused(reason: Text)  // The notice says why, but hasn't been in view.
  | told(reason: Text)     // The notice has been in view, and is still shown.
  | gone                   // There's nothing left to do or to say, or there never was a link.

var state = LinkState.gone

// A browser allows marks in an address that url.parse would refuse.
live path = router.url.cut('#').0.cut('?').0
live query = router.url.cut('#').0.cut('?').1 else ""

// A link with this parameter only shelves its round. It's in the address to outlast a reload.
const shelve_only = "shelve"

task open_link {
  if not sketch.is_link(@query) { return }
  if Sketch.in_link(@query) is some(sent) {
    accept(sent)
  } else {
    @state = :refused("This link is damaged.")
  }
}

action accept(sent: Sketch) {
  restart if running

  @state = :working_out(sent)
  found = await judging.work_out(sent)
  :par(par) = found else {
    @state = :refused(found.sentence())
    return
  }

  @state = :saving(sent)
  level = shelving.add(Made { sketch: sent, par })
  if url.find_param(@query, shelve_only) is none { play.open(level) }

  // If the browser won't save the shelf, the link is all that a reload has.
  await until saved.is_shelf_saved
  leave_address(:gone)
}

// A notice has said nothing while it's out of sight.
task tell_once_in_view {
  run while @state is :refused(reason) and not (workshop.is_open or album.is_open or help.is_open)

  while not Window.is_visible() { await Window.wait_for(["visibilitychange"]) }
  leave_address(:told(reason))
}

// Going Back to an address that differs only after its "#" brings a link back with no reload.
task tell_again {
  run while @state is :told(reason) and sketch.is_link(@query)

  @state = :refused(reason)
}

// A link's round mustn't become the one that "Copy this round" and an update are about.
task give_way_to_workshop {
  run while workshop.is_open

  shelve_without_opening()
}

// The player has chosen a round, which also ends a notice that she has seen.
pub fn give_way_to_choice() {
  if @state is :told(_) { @state = :gone } else { shelve_without_opening() }
}

fn shelve_without_opening() {
  if @state is :working_out(sent) | :saving(sent) { set_query("?{sent.query()}&{shelve_only}=1") }
}

fn cancel() {
  accept.stop()
  leave_address(:gone)
}

// Or a reload would open the link again, in place of the round that was last played.
fn leave_address(last: LinkState) {
  set_query("")
  @state = last
}

fn set_query(ending: Str) {
  router.replace(Href.on_this_site(@path + ending) else Href.on_this_site("/{ending}") else "/")
}

pub view Notice() {
  (text, way_out) = match @state {
    :working_out(_) => (verdict.working, "Cancel")
    :refused(reason) | :told(reason) => (reason, "Dismiss")
    :saving(_) | :gone => return
  }

  <div class="link-notice">
    <p role="alert">{text}</p>
    <button class="small" on.click={cancel()}>{way_out}</button>
  </div>
}
