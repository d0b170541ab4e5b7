import random
import ./chart
import ./levels { levels }

pub fn solve(round: Round) -> Outcome? {
  var search = Search(round)
  search.advance(20_000)
  search.outcome
}

pub fn walk_to(edit round: Round, island: Size) {
  for bridge in round.routes()[island] else [] { _ = round.cross(bridge) }
}

// Visits every island that the carrier can walk to, and stops at `island`.
pub fn roam_to(edit round: Round, island: Size) {
  for other in 0..round.places.size { walk_to(edit round, other) }
  walk_to(edit round, island)
}

// Plays the winches by the round's own rules, which the search doesn't use.
pub fn played(start: Round, winches: [Winch]) -> Round {
  var round = copy start
  for winch in winches {
    roam_to(edit round, winch.island)
    round.winch(winch.shorten, winch.lengthen) catch _ { panic("a winch was refused") }
  }

  roam_to(edit round, start.places.find(:post_office) else panic("there's no Post Office"))
  round
}

// Whether any sequence of this many winches finishes the round. It remembers no positions.
pub fn can_finish_in(start: Round, winches: Int) -> Bool {
  if played(start, []).is_finished() { return true }
  if winches == 0 { return false }
  for island, route in start.routes() {
    if route is none { continue }
    var there = copy start
    roam_to(edit there, island)
    for shorten in 0..start.sky.bridges.size {
      for lengthen in 0..start.sky.bridges.size {
        var round = copy there
        round.winch(shorten, lengthen) catch _ { continue }
        if can_finish_in(round, winches - 1) { return true }
      }
    }
  }

  false
}

fn start(drawing: Str, bridges: Str) -> Round {
  chart.read(drawing, bridges) else panic("a bad chart")
}

test "a round that only needs walking takes no winches" {
  expect solve(start("p . c", "pc2")) == some(:solved([]))
}

test "the way home counts" {
  out = Winch { island: 1, shorten: 1, lengthen: 0 }
  back = Winch { island: 1, shorten: 0, lengthen: 1 }
  expect solve(start("p . c . w", "pc2 cw3")) == some(:solved([out, back]))
}

test "a round can be impossible" {
  expect solve(start("G . P .\n. . . C", "pg2 pc2")) == some(:impossible)
}

test "a search that's cut short has no outcome yet" {
  var search = Search(start("p . c . w", "pc2 cw3"))
  search.advance(1)
  expect search.outcome is none
  search.advance(9)
  expect search.outcome is some(:solved(_))
}

test "the winches that it finds finish the round, and no fewer would" {
  round = each(
    start(". . . . t\n. # . . .\no . p . .\n. . . . c\n. . . . W", "po2 tp4 cp3 wc2"),
    start("# . . . w\n. . . . .\n. l . p .\nC . . . .", "cp4 wp4 lc2 lp2"),
  )
  some(:solved(winches)) = solve(round) else panic("it wasn't solved")
  expect winches.size == 4 and played(round, winches).is_finished()
  expect not can_finish_in(round, 3)
}

// Each winch that the round's own rules allow, from any island that she can walk to.
fn open_winches(round: Round) -> List<Winch> {
  var winches = List<Winch>()
  for island, route in round.routes() {
    if route is none { continue }
    for shorten in 0..round.sky.bridges.size {
      for lengthen in 0..round.sky.bridges.size {
        var trial = copy round
        walk_to(edit trial, island)
        trial.winch(shorten, lengthen) catch _ { continue }
        winches.push(Winch { island, shorten, lengthen })
      }
    }
  }

  winches
}

// The proof says that no answer is too long. This checks that an answer is real, and that a jam is
// always noticed, at positions such as a lost player would ask from.
test "after any winches, what the search finds can be played" {
  set_time_limit(2m)
  index = each(0..levels.size)
  var rng = random.new(index)
  for _ in 0..4 {
    var round = levels[index].start()
    for _ in 0..8 {
      choices = open_winches(round)
      expect is_jammed(round) == (choices.is_empty() and not played(round, []).is_finished())
      winch = rng.choice(choices) else break
      walk_to(edit round, winch.island)
      round.winch(winch.shorten, winch.lengthen)
    }

    match solve(round) else panic("it gave up") {
      :solved(winches) => expect played(round, winches).is_finished()
      :impossible => expect not can_finish_in(round, 3)
    }
  }
}
