// The workshop's draft, which is saved at each change, and its verdict.
import storage
import extra/undo { History }
import ./draft { Draft }
import ./handiwork
import ./judging
import ./sketch { Sketch }
import ./verdict { Verdict }
import ./waking
import ./workshop

live kept = storage.slot("winch-draft", Sketch.of(Draft(), ""), on.outside_change: start_afresh())
live watch = waking.watch(on.wake: @kept.read_again())

pub live current = @kept.value.draft() else Draft()
pub live title = @kept.value.title
pub live linked = Sketch.for_link(@current, @title)

var history = History<Sketch>.new(max_steps: Size.max_items())
pub live can_undo = @history.can_undo()

// Whether the last change was to the title. A spell of typing is one step for Undo.
var is_typing = false

// Undo would wipe out the other tab's work.
fn start_afresh() {
  @history.clear()
  end_step()
}

// What the maker had chosen may be gone by now.
fn end_step() {
  @is_typing = false
  handiwork.begin(:choosing)
}

pub fn replace_with(draft: Draft, new_title: Str) {
  next = Sketch.of(draft, new_title)
  if next == @kept.value { return }
  @history.record(@kept.value)
  @kept.set(next)
  end_step()
}

pub fn retitle(typed: Str) {
  next = Sketch.of(@current, typed)
  if next == @kept.value { return }
  if not @is_typing { @history.record(@kept.value) }
  @kept.set(next)
  @is_typing = true
}

pub fn undo() {
  var earlier = copy @kept.value
  if @history.undo(edit earlier) { @kept.set(earlier) }
  end_step()
}

// All that the verdict depends on, so a new title doesn't start the search again.
live layout = Sketch.for_link(@current, "")

// A verdict is kept with what it was about, so it can't be shown for a later draft.
var judged: (Sketch, Verdict)? = none

// It's none while it's being worked out.
pub live latest_verdict = verdict_now()

fn verdict_now() -> Verdict? {
  (about, found) = try @judged
  if about == @layout { found } else { none }
}

task judge {
  run while workshop.is_open
  restart on @layout

  if @latest_verdict is not none { return }
  about = copy @layout
  found = await judging.work_out(about)
  @judged = (about, found)
}
