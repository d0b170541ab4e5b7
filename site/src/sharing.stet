// Copies a made round's link, or shows it if the browser won't.
import browser
import widgets/dialog { Dialog }
import widgets/toasts
import ./sketch { Sketch }

// A test's browser never refuses to copy, so this is a port, for a test to make it refuse.
pub port Copier {
  write(text: Str) within forever -> copied | refused
}

pub data BrowserCopier {}

pub BrowserCopier is Copier {
  fn write(self, text: Str) -> Copier.write {
    if await Clipboard.write(text) { :copied } else { :refused }
  }
}

var uncopied: Text? = none

pub action copy_link(sketch: Sketch) {
  restart if running

  link = "{window.origin}{window.location.pathname}?{sketch.query()}"
  match await Copier.write(link) {
    :copied => toasts.show("Link copied.", duration: 3s)
    else => @uncopied = link
  }
}

pub view Outcome() {
  <toasts.ToastList/>
  if @uncopied is some(link) {
    <Dialog class="uncopied airmail" aria-label="Link" on.close={@uncopied = none}>
      <label>
        "The link couldn't be copied, so here it is."
        <textarea readonly autofocus value={link}></textarea>
      </label>
      <button on.click={@uncopied = none}>"Close"</button>
    </Dialog>
  }
}
