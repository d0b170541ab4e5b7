// Opens the round in the link that began the visit.
import router
import ./judging
import ./made { Made }
import ./play
import ./sketch { Sketch }
import ./verdict

// What's become of the link, until its round starts or the player moves on.
var notice: Text? = none

task open_link {
  // A browser allows marks in an address that url.parse would refuse.
  address = copy router.url
  (path, some(query)) = address.cut('#').0.cut('?') else return
  if not sketch.is_link(query) { return }

  // Or a reload would open it again, in place of the round that was last played.
  router.replace(Href.on_this_site(path) else "/")
  if Sketch.in_link(query) is some(sent) { accept(sent) } else { @notice = "This link is damaged." }
}

action accept(sent: Sketch) {
  restart if running

  @notice = verdict.working
  found = await judging.work_out(sent)
  :par(par) = found else {
    @notice = found.sentence()
    return
  }

  @notice = none
  play.open_made(Made { sketch: sent, par })
}

pub fn drop() {
  accept.stop()
  @notice = none
}

pub view Notice() {
  text = @notice else return

  <div class="link-notice">
    <p role="alert">{text}</p>
    <button class="small" on.click={drop()}>
      if accept.running { "Cancel" } else { "Dismiss" }
    </button>
  </div>
}
