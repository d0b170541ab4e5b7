import codec
import sha256
import ./journal { Journal }
import ./playback { played, random_move, solution, way_to_finish }

fn day(offset: Int) -> Date {
  Date.parse("2027-01-01")?.plus_days(offset) else panic("no such day")
}

test "each day of a year has a round of its own, which can be finished at par" {
  set_time_limit(2m)
  var charts = Set<Text>()
  for offset in 0..365 {
    level = level_for(day(offset))
    charts.add(level.drawing + level.bridges)

    // `is_finished_by` relies on this. A round that can be finished is then all tied together.
    start = level.start()
    expect start.places.size == 5 and start.waiting.size == 4 and start.sky.bridges.size == 4
    round = played(level.start(), solution(level.start())).round
    expect round.is_finished() and round.winches == level.par and 4 <= level.par <= 7
  }

  expect charts.size == 365
}

test "a day's round can be made again from its id" {
  level = level_for(day(8))
  expect level.id == "daily-2027-01-09"
  expect date_in(level.id).map(level_for) == level
  expect date_in("first-post") is none and date_in("daily-2027-02-30") is none
}

test "the moves alone tell whether a daily round is finished, at every step of playing it" {
  set_time_limit(2m)
  offset = each(0..60)
  var journal = Journal(level_for(day(offset)).start()), rng = random.new(offset)

  // Some winches lead nowhere, so after each random move there's an attempt to finish.
  for _ in 0..6 {
    var attempt = copy journal
    for move in way_to_finish(journal.round) {
      expect not is_finished_by(attempt.moves) and attempt.make(move)
    }

    expect is_finished_by(attempt.moves) == attempt.round.is_finished()
    expect journal.make(random_move(journal, edit rng) else break)
  }
}

// Best scores and the round under way are saved by date alone, so a date has to keep its chart. If
// one of the next two tests fails, undo the change, or else apply it only to dates yet to come.

fn chart_on(date: Str) -> Text {
  level = level_for(Date.parse(date) else panic("no such day"))
  "{level.drawing.replace(" ", "").lines().join("/")} {level.bridges}, par {level.par}"
}

test chart_on {
  "2027-01-09" => ".lT../..po./....#/...../...w. wp4 tp1 ow4 pl2, par 6"
  "2027-03-01" => ".b.../...t./.#.../.L.po/..... po1 to3 bt3 lp2, par 4"
  "2028-02-29" => ".t.../..l../..p../.B..c/.#... pt3 pl1 pc3 bc3, par 5"
  "2099-12-31" => ".#.../l..../...oT/.w.p./..... op2 ot1 pw3 ol4, par 7"
}

// A change to the search may alter only the odd day, which a few dates would miss.
test "each day of two years keeps the chart that it has always had" {
  set_time_limit(2m)
  (from, to, digest) = each((0, 365, "5fa72809eba9e535"), (365, 731, "6154151f8db031c7"))
  var charts = ""
  for offset in from..to { charts.add("{chart_on("{day(offset)}")}\n") }
  expect codec.hex(sha256.sha256(charts)[..8]) == digest
}
