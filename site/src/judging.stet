// Works out a made round's verdict a little at a time, so that the page can be used meanwhile.
import ./hints { Patience }
import ./journal { can_be_finished_in, cannot_be_finished }
import ./sketch { Sketch }
import ./solver { Search }
import ./verdict { Verdict, is_par }

pub fn work_out(sketch: Sketch) -> Verdict {
  // The verdict is about the very round that would be played.
  claim if result is :par(par) { sketch.start() is some(start) and is_par(start, par) }
  claim if result is :no_winch {
    sketch.start() is some(start) and can_be_finished_in(start, 0)
  }

  claim if result is :impossible { sketch.start() is some(start) and cannot_be_finished(start) }

  start = sketch.start() else return :incomplete
  if start.waiting.is_empty() { return :incomplete }
  var search = Search(start)
  while hints.should_go_on(search) {
    _ = await Window.next_frame()
    search_for_a_frame(edit search)
  }

  Verdict.of(search)
}

// A crowded chart on a slow phone would hold up the maker's next edit, so this watches the time.
fn search_for_a_frame(edit search: Search) {
  claim search.start == old search.start

  began = Clock.monotonic()
  for _ in 0..Patience.positions_a_frame() {
    if not hints.should_go_on(search) or Clock.monotonic() - began > 20ms { return }
    search.advance(1)
  }
}
