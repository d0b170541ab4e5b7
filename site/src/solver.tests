import random
import ./chart
import ./levels { levels }
import ./playback { can_finish_in, played, solution, solve }

fn start(drawing: Str, bridges: Str) -> Round {
  chart.read(drawing, bridges) else panic("a bad chart")
}

test "a round that only needs walking takes no winches" {
  expect solve(start("p . c", "pc2")) == some(:solved([]))
}

test "the way home counts" {
  out = Winch { island: 1, shorten: 1, lengthen: 0 }
  back = Winch { island: 1, shorten: 0, lengthen: 1 }
  expect solve(start("p . c . w", "pc2 cw3")) == some(:solved([out, back]))
}

test "a round can be impossible" {
  expect solve(start("G . P .\n. . . C", "pg2 pc2")) == some(:impossible)
}

test "a search that's cut short has no outcome yet" {
  var search = Search(start("p . c . w", "pc2 cw3"))
  search.advance(1)
  expect search.outcome is none
  search.advance(9)
  expect search.outcome is some(:solved(_))
}

test "the winches that it finds finish the round, and no fewer would" {
  round = each(
    start(". . . . t\n. # . . .\no . p . .\n. . . . c\n. . . . W", "po2 tp4 cp3 wc2"),
    start("# . . . w\n. . . . .\n. l . p .\nC . . . .", "cp4 wp4 lc2 lp2"),
  )
  winches = solution(round)
  expect winches.size == 4 and played(round, winches).round.is_finished()
  expect not can_finish_in(round, 3)
}

fn walk_to(edit round: Round, island: Size) {
  for bridge in round.routes()[island] else [] { _ = round.cross(bridge) }
}

// Each winch that the round's own rules allow, from any island that she can walk to.
fn open_winches(round: Round) -> List<Winch> {
  var winches = List<Winch>()
  for island, route in round.routes() {
    if route is none { continue }
    for shorten in 0..round.sky.bridges.size {
      for lengthen in 0..round.sky.bridges.size {
        var trial = copy round
        walk_to(edit trial, island)
        trial.winch(shorten, lengthen) catch _ { continue }
        winches.push(Winch { island, shorten, lengthen })
      }
    }
  }

  winches
}

// The proof says that no answer is too long. This checks that an answer is real, and that a jam is
// always noticed, at positions such as a lost player would ask from.
test "after any winches, what the search finds can be played" {
  set_time_limit(2m)
  index = each(0..levels.size)
  var rng = random.new(index)
  for _ in 0..4 {
    var round = levels[index].start()
    for _ in 0..8 {
      choices = open_winches(round)
      expect is_jammed(round) == (choices.is_empty() and not played(round, []).round.is_finished())
      winch = rng.choice(choices) else break
      walk_to(edit round, winch.island)
      round.winch(winch.shorten, winch.lengthen)
    }

    match solve(round) else panic("it gave up") {
      :solved(winches) => expect played(round, winches).round.is_finished()
      :impossible => expect not can_finish_in(round, 3)
    }
  }
}
