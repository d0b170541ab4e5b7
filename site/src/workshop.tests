import random
import test_tabs { BrowserTab, css, open_blank_tab, open_tab }
import ./helpers {
  Hand, all_that_is_saved, choose_each, copied_link, follow_hints, follow_link, guidance, heading,
  home_run, lengths, move_rope, open_round, open_workshop, press_each, question, saying, shelf,
  shelf_now, tab_to, tally, tea, ties, update_round, verdict_in,
}

with test_tabs

test "a round is made, titled, copied and played by keys alone" {
  set_time_limit(2m)
  tab = open_tab("/")
  tab.press("l")
  choose_each(tab, ["Make a round"], by: :keys)
  expect tab.is_focused("Column 4, row 4")
  press_each(tab, "left left up up enter")
  expect tab.is_focused("Post Office")
  press_each(tab, "enter right right c")
  expect verdict_in(tab) == "It can't be finished."
  press_each(tab, "left left enter enter right right enter")
  expect verdict_in(tab) == "It needs no winch."
  press_each(tab, "down down w up up space enter down down space")
  choose_each(tab, ["Longer"], by: :keys)
  expect verdict_in(tab) == "Par 2"

  // The title's letters aren't taken for places.
  tab_to(tab, "Title")
  tab.type("Title", "Home Run")
  choose_each(tab, ["Copy link"], by: :keys)
  expect (tab.copied() else "").ends_with(home_run)
  press_each(tab, "shift+tab enter right b a")
  expect heading(tab) == "Home Run" and tally(tab) == "1/2 1 2"
}

test "the keys move, anchor, remove and undo, and stop at the grid's edge" {
  set_time_limit(2m)
  tab = open_round(2)
  open_workshop(tab)
  choose_each(tab, ["Copy this round"], by: :keys)
  press_each(tab, "left left left left left up x right right enter")
  choose_each(tab, ["Move"], by: :keys)
  press_each(tab, "right right enter enter")
  choose_each(tab, ["Anchor", "Bridge B", "Swap ends"], by: :keys)
  expect verdict_in(tab).starts_with("Par")
  expect copied_link(tab).contains("chart=p.c../...../x...W&bridges=pc2,wc5&")

  press_each(tab, "escape enter")
  choose_each(tab, ["Remove"], by: :keys)
  expect tab.is_focused("Column 5, row 3") and verdict_in(tab) == "It needs no winch."
  press_each(tab, "z z z ctrl+z z")
  expect verdict_in(tab) == "Par 2"
    and copied_link(tab).contains("chart=p.c/.../..w&bridges=pc2,cw3&")
}

test "Escape gives up a move, and a refused one leaves the focus where it began" {
  tab = open_tab("/")
  open_workshop(tab)
  press_each(tab, "p right x enter enter left escape")
  expect guidance(tab) == "Column 4, row 4: the Post Office."
  press_each(tab, "right enter enter left enter")
  expect guidance(tab).starts_with("Refused: ") and tab.is_focused("Column 5, row 4")
}

test "whatever is pressed in the workshop, the page keeps going and the round is left alone" {
  set_time_limit(2m)
  tab = open_round(2)
  tab.set_frame_rate(5)
  move_rope(tab, "B", "A")
  before = tab.stored(:local, "winch-bookmark")
  open_workshop(tab)
  tab.click("Copy this round")
  presses = "up down left right enter enter escape p c w g x z r a b h".words().list()
  var rng = random.new(each(0..4))
  for _ in 0..150 {
    if rng.below(3) == 0 {
      names = tab.texts(css(".actions button"))
      tab.click(names[rng.below(names.size)])
    } else {
      tab.press(presses[rng.below(presses.size)])
    }
  }

  tab.click("Leave")
  expect tally(tab) == "1/2 1 2" and tab.stored(:local, "winch-bookmark") == before
}

const update: Text = "Update this round"
const longer_run = "/?chart=p.c/.../..w&bridges=pc2,cw4&title=Home%20Run"

// Home Run is the middle one.
fn shelve_three(tab: BrowserTab) {
  tab.set_frame_rate(5)
  follow_link(tab, tea)
  follow_link(tab, home_run)
  follow_link(tab, "/?chart=pc/.w&bridges=pc2,cw2&title=Nook")
}

fn expect_longer_run(tab: BrowserTab) {
  expect tab.count(css(".workshop")) == 0 and heading(tab) == "Home Run"
  expect tally(tab) == "0/2 0 4" and tab.texts(css(".rope .length")) == ["2", "4"]
  expect shelf_now(tab) == ["Nook Par 5", "Home Run Par 4", "Tea Par 4"]
  expect copied_link(tab) == longer_run
}

const steps_to_lengthen: List<Text> = [
  "Rounds", "Home Run", "Rounds", "Make a round", "Copy this round", "Bridge B", "Longer",
]

fn with_longer_run() -> BrowserTab {
  tab = open_blank_tab()
  shelve_three(tab)
  choose_each(tab, steps_to_lengthen)
  expect verdict_in(tab) == "Par 4"
  update_round(tab)
  tab
}

test "an updated round keeps its place on the shelf, and is the same after a reload" {
  tab = with_longer_run()
  expect_longer_run(tab)
  tab.reload()
  expect_longer_run(tab)
}

test "a round is updated by keys alone" {
  set_time_limit(2m)
  tab = open_blank_tab()
  shelve_three(tab)
  choose_each(tab, steps_to_lengthen, by: :keys)
  expect verdict_in(tab) == "Par 4"
  choose_each(tab, [update, "Replace"], by: :keys)
  tab.press("right")
  expect tally(tab) == "1/2 0 4"
  tab.press("r")
  expect_longer_run(tab)
}

test "a round is updated by touch on a phone either way up" {
  set_time_limit(3m)
  (width, height) = each((360, 640), (740, 360))
  tab = open_blank_tab()
  tab.add_touch_screen()
  tab.resize(width, height)
  shelve_three(tab)
  choose_each(tab, steps_to_lengthen, by: :touch)
  expect verdict_in(tab) == "Par 4"
  choose_each(tab, [update, "Replace"], by: :touch)
  expect_longer_run(tab)
}

test "the draft stays for the next update, and a new title alone keeps the result" {
  set_time_limit(2m)
  tab = with_longer_run()
  open_workshop(tab)
  expect ties(tab) == ["A 2", "B 4"]
  choose_each(tab, ["Bridge B", "Longer"])
  tab.type("Title", "Long Run")
  expect verdict_in(tab) == "Par 6"
  update_round(tab)
  expect shelf_now(tab) == ["Nook Par 5", "Long Run Par 6", "Tea Par 4"]
  follow_hints(tab)
  expect tally(tab) == "2/2 6 6"

  tab.press("escape")
  open_workshop(tab)
  tab.type("Title", "Last Run")
  update_round(tab)
  expect heading(tab) == "Last Run" and tally(tab) == "0/2 0 6"
  expect shelf_now(tab) == ["Nook Par 5", "Last Run Best 6, par 6", "Tea Par 4"]
}

test "an earlier link opens what it had in it, and Play it still adds a round" {
  tab = with_longer_run()
  follow_link(tab, "/?chart=p.c/.../..w&bridges=pc2,cw3&title=Old")
  expect tally(tab) == "0/2 0 2" and lengths(tab) == "2 3"
  four: List<Text> = ["Old Par 2", "Nook Par 5", "Home Run Par 4", "Tea Par 4"]
  expect shelf_now(tab) == four
  open_workshop(tab)
  choose_each(tab, ["Bridge B", "Longer"])
  expect verdict_in(tab) == "Par 6"
  tab.click("Play it")
  expect shelf_now(tab) == ["Home Run Par 6"] + four
}

test "an update is only offered for a draft with a par, and for a made round" {
  tab = with_longer_run()
  open_workshop(tab)
  choose_each(tab, ["Bridge B", "Remove"])
  expect verdict_in(tab) == "It can't be finished." and not tab.is_visible(update)
  always(
    () => tab.is_visible(update) == (saying(tab) == "Par 4"),
    () => {
      tab.click("Undo")
      expect verdict_in(tab) == "Par 4"
    },
  )

  choose_each(tab, ["Leave", "Rounds", each("There and Back", "Play today's round")])

  open_workshop(tab)
  expect verdict_in(tab) == "Par 4"
  expect tab.texts(css(".verdict button")) == ["Play it", "Copy link"]
}

test "an update names the round that would go, and only Replace replaces it" {
  set_time_limit(3m)
  (hand, tab) = (each(Hand.pointer, Hand.keys, Hand.touch), open_blank_tab())
  if hand is :touch {
    tab.add_touch_screen()
    tab.resize(360, 640)
  }

  tab.set_frame_rate(5)
  follow_link(tab, home_run)
  choose_each(tab, ["Rounds", "Make a round", "Copy this round", "Leave"], by: hand)
  follow_link(tab, tea)
  choose_each(tab, ["Rounds", "Make a round"], by: hand)
  expect verdict_in(tab) == "Par 2"
  before = all_that_is_saved(tab)
  choose_each(tab, [update], by: hand)
  expect question(tab) == "Replace “Tea”?"
  expect tab.texts(css(".confirm button")) == ["Cancel", "Replace"]

  // X would put a rock on the grid, if the workshop heard it.
  if hand is :keys { press_each(tab, "x escape") } else { choose_each(tab, ["Cancel"], by: hand) }
  expect question(tab) == "" and tab.count(css(".workshop")) == 1
  expect all_that_is_saved(tab) == before
  choose_each(tab, ["Leave", "Rounds"], by: hand)
  expect shelf(tab) == ["Tea Par 4", "Home Run Par 2"]

  choose_each(tab, ["Home Run", "Rounds", "Make a round", "Bridge B", "Longer"], by: hand)
  expect verdict_in(tab) == "Par 4"
  choose_each(tab, [update], by: hand)
  expect question(tab) == "Replace “Home Run”?"
  choose_each(tab, ["Replace"], by: hand)
  expect heading(tab) == "Home Run" and shelf_now(tab) == ["Tea Par 4", "Home Run Par 4"]
}
