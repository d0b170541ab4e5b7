import json
import random { Rng }
import test_tabs { BrowserTab, css, open_blank_tab, open_tab, role, wait }
import time { Date }
import ./daily
import ./helpers {
  go_to_round, is_playing, lengths, march, move_rope, open_album, open_round, open_today, open_with,
  other_days, play_move, stamp_count, status, tally, walk_to,
}
import ./journal { Journal }
import ./levels { Level, levels }
import ./playback { random_move, way_to_finish }
import ./round { Round }
import ./scores { Scores }
import ./words

with test_tabs

// Finishes the first round, after wasting pairs of winches.
fn finish_first(tab: BrowserTab, wasted_pairs: Int) {
  for _ in 0..wasted_pairs {
    move_rope(tab, "B", "A")
    move_rope(tab, "A", "B")
  }

  move_rope(tab, "B", "A")
  walk_to(tab, "Cottage")
  expect not tab.is_visible(role(:dialog))
  walk_to(tab, "Post Office")
}

fn finish_card(tab: BrowserTab) -> Text {
  (tab.texts(css(".finish h2")) + tab.texts(css(".finish p"))).join(": ")
}

test "finishing at par earns a gold stamp, and leads on to the next round" {
  tab = open_tab("/")
  finish_first(tab, 0)
  expect finish_card(tab)
    == "Gold stamp: Every letter delivered in 1 winch. It can't be done in fewer."
  tab.press("enter")
  expect is_playing(tab, "2. There and Back") and tally(tab) == "0/2 0 2"
}

test "the album keeps the best result, through a worse one and a reload" {
  tab = open_tab("/")
  finish_first(tab, 1)
  expect finish_card(tab)
    == "Silver stamp: Every letter delivered in 3 winches. It can be done in 1."
  tab.click("Play it again")
  finish_first(tab, 2)
  expect finish_card(tab)
    == "Bronze stamp: Every letter delivered in 5 winches. It can be done in 1. Your best is 3."

  tab.click("Play it again")
  tab.reload()
  tab.click("Rounds")
  expect stamp_count(tab) == "1 of 20 stamps, 0 gold"
  expect tab.texts(css(".slot small"))[..2] == ["Best 3, par 1", "Par 2"]
  expect tab.count(css(".medal-silver")) == 1 and tab.count(css(".medal-none")) == 19
}

test "a bronze result is kept as it was played, and for that round alone" {
  tab = open_tab("/")
  finish_first(tab, 2)
  expect finish_card(tab)
    == "Bronze stamp: Every letter delivered in 5 winches. It can be done in 1."
  for _ in 0..2 {
    open_album(tab)
    expect tab.texts(css(".slot small")).filter(it => it.starts_with("Best")) == ["Best 5, par 1"]
    expect tab.count(css(".medal-bronze")) == 1 and tab.count(css(".medal-none")) == 19
    tab.reload()
  }

  expect tab.stored(:local, "winch-scores") == `{"best":{"first-post":5}}`
}

test "a finished round stays finished behind its card, until it's undone" {
  tab = open_tab("/")
  finish_first(tab, 0)
  tab.press("escape")
  move_rope(tab, "A", "B")
  walk_to(tab, "Cottage")
  expect tally(tab) == "1/1 1 1"
    and tab.is_visible("Next round")
    and not tab.is_visible(role(:dialog))
  tab.click("Undo")
  finish_first(tab, 0)
  expect tab.is_visible(role(:dialog))
}

test "choosing the round that's under way doesn't start it over" {
  tab = open_round(2)
  move_rope(tab, "B", "A")
  go_to_round(tab, 2)
  expect tally(tab) == "1/2 1 2"
}

test "a stamp that's earned in one tab shows in another" {
  (first, second) = (open_tab("/"), open_tab("/"))
  second.click("Rounds")
  expect stamp_count(second) == "0 of 20 stamps, 0 gold"
  finish_first(first, 0)
  expect stamp_count(second) == "1 of 20 stamps, 1 gold"
}

test "today's round goes by the player's own date" {
  tab = open_blank_tab()
  tab.set_time_zone("Pacific/Honolulu")
  tab.visit("/")
  open_today(tab)
  expect status(tab).starts_with("This is the round for 2027-02-28.")
}

test "tabs that are played side by side keep each other's stamps, and the better result" {
  (quick, slow, other) = (open_tab("/"), open_tab("/"), open_round(2))
  move_rope(other, "B", "A")
  finish_first(quick, 0)
  walk_to(other, "Windmill")
  slow.click("Play it again")
  finish_first(slow, 1)
  walk_to(other, "Cottage")
  move_rope(other, "A", "B")
  walk_to(other, "Post Office")
  expect finish_card(slow).ends_with("in 3 winches. It can be done in 1. Your best is 1.")

  open_album(quick)
  expect quick.texts(css(".slot small"))[..3] == ["Best 1, par 1", "Best 2, par 2", "Par 1"]
}

test "an album that was left open overnight starts the new day's round" {
  tab = open_tab("/")
  tab.click("Rounds")
  wait(24h)
  tab.click("Play today's round")
  expect status(tab).starts_with("This is the round for 2027-03-02.")
}

test "the album's day changes at the player's own midnight, while it's open" {
  (zone, until_midnight, eve, morrow) = each(
    ("Pacific/Honolulu", 1h, "2027-02-28", "2027-03-01"),
    ("Pacific/Kiritimati", 1h, "2027-03-01", "2027-03-02"),
    ("Asia/Kolkata", 9h + 30m, "2027-03-01", "2027-03-02"),
  )
  (later, date, best) = each((-2m, eve, 7), (2m, morrow, 9))
  tab = open_blank_tab()
  tab.set_time_zone(zone)
  tab.store(:local, "winch-scores", `{"best":{"daily-` + eve + `":7,"daily-` + morrow + `":9}}`)
  tab.visit("/")
  tab.click("Rounds")
  wait(until_midnight + later)
  expect tab.texts(css(".daily p")) == ["Your best today is {best} winches."]
  tab.click("Play today's round")
  expect status(tab).starts_with("This is the round for {date}.")
}

test "a daily round that's left at midnight can be finished the next day, under its own date" {
  tab = open_tab("/")
  open_today(tab)
  move_rope(tab, "D", "A")
  go_to_round(tab, 2)
  tab.click("Rounds")
  expect other_days(tab) == []
  wait(16h)
  expect other_days(tab) == ["Go on with 2027-03-01"]
  tab.click("Go on with 2027-03-01")
  expect tally(tab).ends_with(" 1 4") and lengths(tab) == "2 3 3 1"

  walk_to(tab, "Lighthouse")
  walk_to(tab, "Observatory")
  move_rope(tab, "A", "D")
  move_rope(tab, "B", "D")
  walk_to(tab, "Big Top")
  move_rope(tab, "C", "B")
  walk_to(tab, "Bakery")
  walk_to(tab, "Post Office")
  expect finish_card(tab).starts_with("Gold stamp: Every letter delivered in 4 winches.")
  expect tab.stored(:local, "winch-scores") == `{"best":{"daily-2027-03-01":4}}`
  tab.press("enter")
  expect other_days(tab) == [] and tab.texts(css(".daily p")) == ["There's a new one each day."]
}

test "other days are listed newest first, unless they were never begun or are started over" {
  tab = open_tab("/")
  for day in 1..=3 {
    open_today(tab)
    if day < 3 {
      var journal = Journal(daily.level_for(march(day)).start())
      for move in way_to_finish(journal.round) {
        if journal.round.winches == 0 { play_move(tab, edit journal, move) }
      }
    }

    wait(24h)
  }

  tab.click("Rounds")
  expect other_days(tab) == ["Go on with 2027-03-02", "Go on with 2027-03-01"]
  tab.click("Go on with 2027-03-02")
  tab.click("Start over")
  go_to_round(tab, 1)
  tab.click("Rounds")
  expect other_days(tab) == ["Go on with 2027-03-01"]
}

test "a day's moves decide whether it's listed, and not whether it has a result" {
  finished = json.encode(way_to_finish(daily.level_for(march(5)).start()))
  tab = open_with(
    bookmark: `{"level":"first-post","set_aside":{"daily-2027-01-09":[{"cross":2}],"daily-2027-03-05":`
      + finished
      + `,"daily-2027-03-02":[{"winch":[0,1]}],"in-tow":[{"winch":[0,1]}]}}`,
    scores: `{"best":{"daily-2027-01-09":6}}`,
  )
  tab.click("Rounds")
  expect other_days(tab) == ["Go on with 2027-03-02", "Go on with 2027-01-09"]
}

test "a day that's in a bookmark from before rounds were set aside is listed too" {
  tab = open_with(bookmark: `{"level":"daily-2027-01-09","moves":[{"winch":[0,1]}]}`)
  tab.click("Rounds")
  expect other_days(tab) == ["Go on with 2027-01-09"]
}

fn expect_to_show(tab: BrowserTab, date: Date, journal: Journal) {
  round = journal.round
  expect tally(tab) == "{4 - round.waiting.size}/4 {round.winches} {daily.level_for(date).par}"
  expect lengths(tab) == round.sky.bridges.map(bridge => "{bridge.length}").join(" ")
  for island, place in round.places {
    expect tab.attribute("Walk to the {place.title}", "aria-description")
      == words.island_summary(round, island)
  }
}

test "as days pass, the album offers just the daily rounds that are under way, each as it was left" {
  set_time_limit(3m)
  tabs = [open_tab("/"), open_tab("/")]
  for tab in tabs { tab.set_frame_rate(2) }
  var rng = random.new(each(0..3)), today = 1, under_way = Map<Int, Journal>()
  for _ in 0..25 {
    if rng.below(2) == 0 {
      wait(24h)
      today += 1
    }

    tab = tabs[rng.below(2)]
    if rng.below(4) == 0 { tab.reload() }
    wait(10s)
    open_album(tab)
    days = under_way.keys().filter(day => day != today).sorted().reversed()
    expect other_days(tab) == days.map(day => "Go on with {march(day)}")

    day = days.get(rng.below(2 * days.size + 1)) else today
    tab.click(if day == today { "Play today's round" } else { "Go on with {march(day)}" })
    var journal = under_way.swap_remove(day) else Journal(daily.level_for(march(day)).start())
    expect_to_show(tab, march(day), journal)
    match rng.below(6) {
      0 => for move in way_to_finish(journal.round) { play_move(tab, edit journal, move) }
      1 => {
        tab.press("r")
        continue
      }
      else => for _ in 0..rng.below(4) {
        play_move(tab, edit journal, random_move(journal, edit rng) else break)
      }
    }

    if not (journal.moves.is_empty() or journal.round.is_finished()) { under_way[day] = journal }
  }
}

// Wanders off and then finishes from there, or gives up if that can't be done.
fn play_badly(tab: BrowserTab, level: Level, edit rng: Rng) -> Round {
  var journal = Journal(level.start())
  for _ in 0..rng.below(16) {
    play_move(tab, edit journal, random_move(journal, edit rng) else break)
  }

  for move in way_to_finish(journal.round) { play_move(tab, edit journal, move) }
  journal.round
}

test "what's saved is just the fewest winches in which each round was really finished" {
  set_time_limit(3m)
  tab = open_tab("/")
  tab.set_frame_rate(2)
  var rng = random.new(each(0..3)), today = 1, best = Map<Text, Int>(), bronzes = 0
  for _ in 0..20 {
    level = levels[..4].get(rng.below(6)) else daily.level_for(march(today))
    if level.number() is some(number) { go_to_round(tab, number) } else { open_today(tab) }
    tab.press("r")

    // Midnight may pass while a round is open.
    if rng.below(4) == 0 {
      wait(24h)
      today += 1
    }

    round = play_badly(tab, level, edit rng)
    if round.is_finished() {
      best[level.id] = min(round.winches, best.get(level.id) else round.winches)
      if round.winches > level.par + 2 { bronzes += 1 }
    }

    wait(30s)
    if rng.below(3) == 0 { tab.reload() }
    tab.press("escape")
    expect json.decode<Scores>(tab.stored(:local, "winch-scores") else "\{}").best == best
  }

  expect bronzes > 0 and best.size > 4
}
