import random
import ./levels { levels }
import ./playback { can_finish_in, verdict_on }
import ./samples { random_draft }
import ./sketch { Sketch }

test "a chart can't be finished, needs no winch, or has a par" {
  (chart, bridges, sentence) = each(
    ("p.c", "", "It can't be finished."),
    ("p.c", "pc3", "It can't be finished."),
    ("p.c", "pc2", "It needs no winch."),
    ("p.c/.../..w", "pc2,cw3", "Par 2"),
    ("p.c/.../..w", "pc2,cw4", "Par 4"),
    ("p.c../...../....w", "pc2,cw5", "Par 4"),
    ("p.c../...../....w", "pc2,wc5", "Par 6"),
    (".tl.W/p..x./g...x", "pt3,lt2,lw3,gp1", "Par 4"),
  )
  start = Sketch { chart, bridges, title: "" }.start() else panic("it wasn't read")
  expect verdict_on(start, 30_000).sentence() == sentence
}

test "a search that was cut short gives no par, and doesn't call the round impossible" {
  expect verdict_on(levels[19].start(), 300) == :too_hard
}

test "moves only count if they're lawful and finish the round" {
  start = levels[0].start()
  expect winches_to_finish(start, [:winch(1, 0), :cross(1), :cross(1)]) == 1
  expect winches_to_finish(start, [:winch(1, 0), :cross(1)]) is none
  expect winches_to_finish(start, [:cross(1), :winch(1, 0), :cross(1), :cross(1)]) is none
}

// Verdict.of would panic if a par couldn't be played, and the proof says nothing about that.
test "drafts that are made at random get the par that trying every sequence of winches gives" {
  set_time_limit(2m)
  var rng = random.new(each(0..8)), pars = 0
  for _ in 0..150 {
    start = Sketch.for_link(random_draft(edit rng), "").start() else continue
    match verdict_on(start, 300) {
      :par(par) => {
        expect not can_finish_in(start, min(par - 1, 2))
        expect par > 3 or can_finish_in(start, par)
        pars += 1
      }
      :no_winch => expect can_finish_in(start, 0)
      else => expect not can_finish_in(start, 2)
    }
  }

  expect pars >= 10
}
