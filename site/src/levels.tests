import ./playback { can_finish_in, played, solution }

test "every level can be finished at par, and the search finds no shorter way" {
  set_time_limit(120s)
  level = levels[each(0..levels.size)]
  round = played(level.start(), solution(level.start())).round
  expect round.is_finished() and round.winches == level.par
}

test "trying every sequence of winches doesn't beat the shorter pars" {
  set_time_limit(120s)
  level = levels[each(0..levels.size)]
  if level.par <= 5 { expect not can_finish_in(level.start(), level.par - 1) }
}

test "no two levels share an id or a title" {
  expect Set.of(levels.map(level => level.id)).size == levels.size
  expect Set.of(levels.map(level => level.title)).size == levels.size
}

test "the ids that scores are saved by stay as they are" {
  expect levels.map(level => level.id) == [
    "first-post", "there-and-back", "round-the-bend", "in-tow", "anchors-down", "mind-the-rock",
    "market-day", "ring-road", "the-ferry", "crosswinds", "the-long-way", "the-narrows",
    "wagon-train", "close-quarters", "lamplighter", "night-mail", "two-moorings", "cats-cradle",
    "graveyard-shift", "last-collection",
  ]
}
