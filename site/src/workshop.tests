import random
import test_tabs { css, open_tab }
import ./helpers {
  choose_each, copied_link, guidance, heading, home_run, move_rope, open_round, open_workshop,
  press_each, tab_to, tally, verdict_in,
}

with test_tabs

test "a round is made, titled, copied and played by keys alone" {
  set_time_limit(2m)
  tab = open_tab("/")
  tab.press("l")
  choose_each(tab, ["Make a round"], by: :keys)
  expect tab.is_focused("Column 4, row 4")
  press_each(tab, "left left up up enter")
  expect tab.is_focused("Post Office")
  press_each(tab, "enter right right c")
  expect verdict_in(tab) == "It can't be finished."
  press_each(tab, "left left enter enter right right enter")
  expect verdict_in(tab) == "It needs no winch."
  press_each(tab, "down down w up up space enter down down space")
  choose_each(tab, ["Longer"], by: :keys)
  expect verdict_in(tab) == "Par 2"

  // The title's letters aren't taken for places.
  tab_to(tab, "Title")
  tab.type("Title", "Home Run")
  choose_each(tab, ["Copy link"], by: :keys)
  expect (tab.copied() else "").ends_with(home_run)
  press_each(tab, "shift+tab enter right b a")
  expect heading(tab) == "Home Run" and tally(tab) == "1/2 1 2"
}

test "the keys move, anchor, remove and undo, and stop at the grid's edge" {
  set_time_limit(2m)
  tab = open_round(2)
  open_workshop(tab)
  choose_each(tab, ["Copy this round"], by: :keys)
  press_each(tab, "left left left left left up x right right enter")
  choose_each(tab, ["Move"], by: :keys)
  press_each(tab, "right right enter enter")
  choose_each(tab, ["Anchor", "Bridge B", "Swap ends"], by: :keys)
  expect verdict_in(tab).starts_with("Par")
  expect copied_link(tab).contains("chart=p.c../...../x...W&bridges=pc2,wc5&")

  press_each(tab, "escape enter")
  choose_each(tab, ["Remove"], by: :keys)
  expect tab.is_focused("Column 5, row 3") and verdict_in(tab) == "It needs no winch."
  press_each(tab, "z z z ctrl+z z")
  expect verdict_in(tab) == "Par 2"
    and copied_link(tab).contains("chart=p.c/.../..w&bridges=pc2,cw3&")
}

test "Escape gives up a move, and a refused one leaves the focus where it began" {
  tab = open_tab("/")
  open_workshop(tab)
  press_each(tab, "p right x enter enter left escape")
  expect guidance(tab) == "Column 4, row 4: the Post Office."
  press_each(tab, "right enter enter left enter")
  expect guidance(tab).starts_with("Refused: ") and tab.is_focused("Column 5, row 4")
}

test "whatever is pressed in the workshop, the page keeps going and the round is left alone" {
  set_time_limit(2m)
  tab = open_round(2)
  tab.set_frame_rate(5)
  move_rope(tab, "B", "A")
  before = tab.stored(:local, "winch-bookmark")
  open_workshop(tab)
  tab.click("Copy this round")
  presses = "up down left right enter enter escape p c w g x z r a b h".words().list()
  var rng = random.new(each(0..4))
  for _ in 0..150 {
    if rng.below(3) == 0 {
      names = tab.texts(css(".actions button"))
      tab.click(names[rng.below(names.size)])
    } else {
      tab.press(presses[rng.below(presses.size)])
    }
  }

  tab.click("Leave")
  expect tally(tab) == "1/2 1 2" and tab.stored(:local, "winch-bookmark") == before
}
