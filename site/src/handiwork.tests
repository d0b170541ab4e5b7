import test_tabs { BrowserTab, open_tab, wait }
import ./helpers {
  all_that_is_saved, choose_each, copied_link, guidance, home_run, home_run_steps, open_round,
  open_workshop, saying, square, ties, verdict_in,
}

with test_tabs

fn made_home_run() -> BrowserTab {
  tab = open_tab("/")
  open_workshop(tab)
  for (targets, verdict) in home_run_steps {
    choose_each(tab, targets)
    expect verdict_in(tab) == verdict
  }

  tab
}

test "a round is made by pointer, and is the same after a reload" {
  tab = made_home_run()
  tab.type("Title", "Home Run")
  tab.reload()
  open_workshop(tab)
  expect verdict_in(tab) == "Par 2" and ties(tab) == ["A 2", "B 3"]
  expect tab.attribute(square(4, 4), "aria-description") == "the Windmill"
  expect copied_link(tab) == home_run
}

test "an edit that's refused says why, and changes nothing" {
  tab = made_home_run()
  before = all_that_is_saved(tab)
  refusals: List<(List<Text>, Text)> = [
    ([square(3, 2), "Rock"], "a rock and bridge A would collide at column 3, row 2"),
    (["Bridge A", "Shorter"], "bridge A would be overstretched, since its ends are 2 apart"),
    ([square(4, 2), "Tie", square(2, 2)], "bridge A already ties those two islands"),
    (["Tie", square(1, 1)], "a bridge has to go from one island to another"),
    (["Move", square(4, 4)], "the Cottage and the Windmill would collide at column 4, row 4"),
    (
      [square(2, 2), "Move", square(4, 3)],
      "the Post Office and bridge B would collide at column 4, row 3",
    ),
    ([square(1, 1), "Cottage"], "the Cottage is already on the grid"),
  ]
  for (targets, reason) in refusals {
    choose_each(tab, targets)
    expect guidance(tab) == "Refused: {reason}."
    expect all_that_is_saved(tab) == before and saying(tab) == "Par 2"
  }

  tab.click("Undo")
  expect ties(tab) == ["A 2", "B 2"]
}

test "the card says what's on the chosen square" {
  tab = made_home_run()
  tab.click(square(4, 2))
  expect guidance(tab) == "Column 4, row 2: the Cottage."
  tab.click(square(4, 3))
  expect guidance(tab) == "Column 4, row 3: bridge B. Choose its letter below to change it."
}

test "no bridge is made longer than 9, by its own button or by a move" {
  tab = made_home_run()
  for _ in 0..7 { tab.click("Longer") }
  refusal = "Refused: bridge B would be 10 long, and 9 is the most."
  expect guidance(tab) == refusal
  choose_each(tab, [square(4, 4), "Move", square(4, 5)])
  expect guidance(tab) == refusal and ties(tab) == ["A 2", "B 9"]
}

test "a bridge keeps its slack, bends the other way, and closes up when another goes" {
  tab = made_home_run()
  choose_each(tab, [square(4, 4), "Move", square(6, 4)])
  expect ties(tab) == ["A 2", "B 5"] and verdict_in(tab) == "Par 4"
  choose_each(tab, ["Bridge B", "Swap ends"])
  expect guidance(tab) == "B, Windmill to Cottage: 5 long, 1 slack and bent."
  expect verdict_in(tab) == "Par 6"
  expect copied_link(tab).contains("chart=p.c../...../....w&bridges=pc2,wc5&")
  choose_each(tab, ["Undo", "Undo"])
  expect verdict_in(tab) == "Par 2"
  choose_each(tab, [square(2, 2), "Remove"])
  expect ties(tab) == ["A 3"]
  expect tab.attribute("Bridge A", "aria-description")
    == "Cottage to Windmill: 3 long, 1 slack and straight"
}

test "rocks are placed, moved and removed, and an anchor is set and lifted" {
  tab = made_home_run()
  choose_each(tab, [square(1, 1), "Rock", "Move", square(2, 4), square(4, 4), "Anchor"])
  expect verdict_in(tab) == "Par 2" and copied_link(tab).contains("chart=p.c/.../x.W&")
  choose_each(tab, ["Anchor", square(2, 4), "Remove"])
  expect verdict_in(tab) == "Par 2" and copied_link(tab).contains("chart=p.c/.../..w&")
}

test "a copy of the last round takes no eighth bridge, and can't do without its seventh" {
  tab = open_round(20)
  open_workshop(tab)
  choose_each(tab, ["Copy this round", square(3, 2), "Tie", square(4, 1)])
  expect guidance(tab) == "Refused: a round can't have more than 7 bridges."
  choose_each(tab, ["Bridge G", "Remove"])
  expect verdict_in(tab) == "It can't be finished."
  expect not tab.is_visible("Play it") and not tab.is_visible("Copy link")
  tab.click("Undo")
  expect saying(tab) == "Working out the par…"
  tab.click("Clear")
  always(() => saying(tab) == "It needs a Post Office and a house.", () => wait(5s))
}

test "what was chosen is let go when Undo, Clear or another tab takes it away" {
  tab = made_home_run()
  if each(true, false) { choose_each(tab, [square(4, 4), "Move"]) }
  match each("undo", "clear", "another tab") {
    "undo" => choose_each(tab, ["Undo", "Undo", "Undo"])
    "clear" => tab.click("Clear")
    else => tab.store(:local, "winch-draft", `{"chart":"p","bridges":"","title":""}`)
  }

  expect guidance(tab) == "Column 4, row 4. Put something here, or choose another square."
}
