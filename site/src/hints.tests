import test_tabs { css, open_tab, wait }
import ./helpers {
  LittlePatience, ask_for_hint, bookmark_at, follow_hints, go_to_round, is_playing, move_rope, obey,
  open_round, open_today, open_with, stamp_count, status, tally, thinking, walk_to,
}
import ./levels { levels }

with test_tabs

test "following the hints finishes each round at par" {
  set_time_limit(5m)
  number = each(1..=levels.size)
  tab = open_round(number)
  tab.set_frame_rate(5)
  follow_hints(tab)
  par = levels[number - 1].par
  expect tally(tab).ends_with(" {par} {par}")
}

test "today's round can be finished at par, and is still there after a reload" {
  set_time_limit(2m)
  tab = open_tab("/")
  tab.set_frame_rate(5)
  open_today(tab)
  expect status(tab).starts_with("This is the round for 2027-03-01.")
  obey(tab, ask_for_hint(tab))
  before = tally(tab)
  tab.reload()
  expect is_playing(tab, "Daily Round") and tally(tab) == before

  follow_hints(tab)
  par = tab.texts(css(".tally dd"))[2]
  tab.press("enter")
  expect tab.texts(css(".daily p")) == ["Your best today is {par} winches."]
  expect stamp_count(tab) == "0 of 20 stamps, 0 gold"
}

test "a hint has the open letters delivered first, and then points at each bridge in turn" {
  tab = open_round(2)
  expect ask_for_hint(tab) == "The way to the Cottage is open. Choose it to deliver its letter."
  expect tab.attribute(css(".pointer"), "transform") == "translate(232.0 74.0)"
  walk_to(tab, "Cottage")
  expect status(tab) == "From the Cottage, winch in B and give its rope to A. That leaves 1 more."
  expect tab.texts(css(".hinted b")) == ["B"]
  tab.press("b")
  expect tab.texts(css(".hinted b")) == ["A"]
  tab.press("a")
  wait(1s)
  expect tab.count(css(".hinted")) == 0 and tab.count(css(".pointer")) == 0
}

test "a hint starts from where the player has got to" {
  tab = open_round(1)
  move_rope(tab, "B", "A")
  walk_to(tab, "Cottage")
  move_rope(tab, "B", "A")
  expect ask_for_hint(tab) == "Every letter is delivered. Choose the Post Office to walk home."
}

const hopeless = "The round can't be finished from here. Undo, or start over."

test "the page says so at once if no winch is allowed" {
  tab = open_round(7)
  move_rope(tab, "C", "A")
  expect status(tab) != hopeless
  move_rope(tab, "C", "B")
  expect status(tab) == hopeless
  tab.click("Undo")
  expect status(tab) != hopeless
}

test "a hint says so if winches are allowed, but none of them will do" {
  tab = open_round(12)
  for (place, shorten, lengthen) in [
    ("Post Office", "B", "A"), ("Bakery", "C", "A"), ("Post Office", "D", "B"),
    ("Post Office", "B", "A"),
  ] {
    walk_to(tab, place)
    move_rope(tab, shorten, lengthen)
  }

  expect tally(tab).ends_with(" 4 5") and status(tab) != hopeless
  expect ask_for_hint(tab) == hopeless
}

test "a hint that's still being worked out is dropped when the round changes" {
  tab = open_round(20)
  tab.click("Hint")
  expect status(tab) == thinking
  go_to_round(tab, 1)
  wait(5s)
  expect status(tab) == levels[0].tip and tab.count(css(".pointer")) == 0
}

test "a hint that gives up says so, and not that the round can't be finished"
    with Patience = LittlePatience {} {
  tab = open_round(20)
  expect ask_for_hint(tab)
    == "She can't see a short way to finish from here. Try undoing a winch or two."
  expect tab.count(css(".pointer")) == 0 and tab.count(css(".hinted")) == 0

  go_to_round(tab, 1)
  expect ask_for_hint(tab)
    == "From the Post Office, winch in B and give its rope to A. That's the last winch."
}

// Of all the positions in the twenty rounds, none takes a longer search than this, at about 29,100.
test "the usual patience is enough for the hardest position that's known" {
  set_time_limit(3m)
  bookmark = bookmark_at("graveyard-shift", [
    :winch(1, 0), :winch(1, 3), :winch(0, 3), :cross(1), :winch(2, 1), :winch(1, 2), :cross(2),
    :winch(3, 1), :winch(3, 2), :winch(5, 2), :winch(5, 2),
  ])
  tab = open_with(bookmark: bookmark)
  tab.set_frame_rate(5)
  expect tally(tab).ends_with(" 9 8")
  expect ask_for_hint(tab)
    == "From the Bakery, winch in C and give its rope to A. That leaves 11 more."
}

test "a hint points at nothing once the round is finished" {
  tab = open_round(1)
  move_rope(tab, "B", "A")
  walk_to(tab, "Cottage")
  _ = ask_for_hint(tab)
  expect tab.count(css(".pointer")) == 1
  walk_to(tab, "Post Office")
  tab.press("escape")
  expect tab.count(css(".pointer")) == 0

  // The Hint button is disabled by now, but its key isn't.
  tab.press("h")
  wait(1s)
  expect tab.count(css(".pointer")) == 0
}
