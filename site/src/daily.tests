fn day(offset: Int) -> Date {
  Date.parse("2027-01-01")?.plus_days(offset) else panic("no such day")
}

test "each day of a year has a round of its own, which can be finished at par" {
  set_time_limit(2m)
  var charts = Set<Text>()
  for offset in 0..365 {
    level = level_for(day(offset))
    charts.add(level.drawing + level.bridges)
    some(:solved(winches)) = solver.solve(level.start()) else panic("{level.id} wasn't solved")
    round = solver.played(level.start(), winches)
    expect round.is_finished() and round.winches == level.par and 4 <= level.par <= 7
  }

  expect charts.size == 365
}

test "a day's round can be made again from its id" {
  level = level_for(day(8))
  expect level.id == "daily-2027-01-09"
  expect date_in(level.id).map(level_for) == level
  expect date_in("first-post") is none and date_in("daily-2027-02-30") is none
}
