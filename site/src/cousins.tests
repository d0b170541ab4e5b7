// A model of six nearly equal made rounds, for the tests that play them at random in two tabs.
import random { Rng }
import test_tabs { BrowserTab, wait }
import ./helpers { lengths, play_move, shelf, tally }
import ./journal { Journal }
import ./playback { random_move, way_to_finish }
import ./sketch { Sketch }

// They differ in one thing each, and the last of each row is its par. Round 2 has the first one's
// chart.
const rows = [
  ("p.c/.../..w", "pc2,cw3", 2), ("p.c/.../..w", "cw3,pc2", 2), ("p.c/.../..w", "pc2,wc3", 2),
  ("p.c/.../..W", "pc2,cw3", 2), ("p.c/.../x.w", "pc2,cw3", 2), ("p.c/.../..w", "pc2,cw4", 4),
]

// One of them, with what the page should have kept for it.
pub data Cousin { sketch: Sketch, par: Int, journal: Journal, best: Int? = none }

pub fn untouched_cousins() -> List<Cousin> {
  rows.map(((chart, bridges, par)) => Cousin.untouched(Sketch { chart, bridges, title: "" }, par))
}

fn Cousin.untouched(sketch: Sketch, par: Int) -> Cousin {
  Cousin { sketch, par, journal: Journal(sketch.start() else panic("it wasn't read")) }
}

pub fn Cousin.forget(edit self) { self = Cousin.untouched(@sketch, @par) }

pub fn Cousin.link(self, space: Str) -> Text {
  "/?chart={@sketch.chart}&bridges={@sketch.bridges}&title={@sketch.title.replace(" ", space)}"
}

pub fn Cousin.caption(self) -> Text {
  result = if @best is some(best) { "Best {best}, par {@par}" } else { "Par {@par}" }
  "{@sketch.title} {result}"
}

// Expects the tab to have it as it was left. Then makes a few moves, and half the time finishes.
pub fn Cousin.play_on(edit self, tab: BrowserTab, edit rng: Rng) {
  round = copy @journal.round
  expect tally(tab) == "{2 - round.waiting.size}/2 {round.winches} {@par}"
  expect lengths(tab) == round.sky.bridges.map(it => "{it.length}").join(" ")
  for _ in 0..rng.below(5) {
    play_move(tab, edit @journal, random_move(@journal, edit rng) else break)
  }

  if rng.below(2) == 0 {
    for move in way_to_finish(@journal.round) { play_move(tab, edit @journal, move) }
  }

  if @journal.round.is_finished() {
    @best = min(@journal.round.winches, @best else Int.max_value())
    @journal = Cousin.untouched(@sketch, @par).journal
  }

  wait(30s)
}

// Expects an open album to have these on its shelf, and no result for round 2.
pub fn expect_on_shelf(tab: BrowserTab, cousins: [Cousin], order: [Size]) {
  expect shelf(tab) == order.map(it => cousins[it].caption())
  expect tab.attribute("There and Back", "aria-description") == "Par 2"
}
