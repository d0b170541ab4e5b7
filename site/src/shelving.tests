// Adding and removing made rounds. updates.tests has the rest of shelving.stet.
import random
import test_tabs { css, open_tab, wait }
import ./cousins { expect_on_shelf, untouched_cousins }
import ./helpers {
  all_that_is_saved, answer, choose_each, copied_link, finish_home_run, follow_link, has_changed,
  heading, home_run, move_rope, open_album, open_link, open_workshop, remove, shelf, slacker,
  stamp_count, tally, verdict_in,
}

with test_tabs

test "a made round's result is on its own shelf, and isn't one of the twenty" {
  tab = open_link(home_run)
  finish_home_run(tab)
  open_album(tab)
  expect shelf(tab) == ["Home Run Best 2, par 2"] and tab.count(css(".made .medal-gold")) == 1
  expect stamp_count(tab) == "0 of 20 stamps, 0 gold"
  expect tab.attribute("There and Back", "aria-description") == "Par 2"
}

test "the same chart is the same round, and one that's removed takes only its own moves along" {
  tab = open_link(home_run)
  finish_home_run(tab)
  follow_link(tab, "/?chart=...../.p.c./...../...w.&bridges=pc2,cw3&title=Again&par=1")
  open_album(tab)
  expect tally(tab) == "0/2 0 2" and shelf(tab) == ["Again Best 2, par 2"]

  follow_link(tab, slacker)
  expect heading(tab) == "Home-made Round" and tally(tab) == "0/2 0 4"
  move_rope(tab, "B", "A")
  open_album(tab)
  expect shelf(tab) == ["Home-made Round Par 4", "Again Best 2, par 2"]
  remove(tab, "Home-made Round")
  expect heading(tab) == "1. First Post" and shelf(tab) == ["Again Best 2, par 2"]
  tab.reload()
  expect heading(tab) == "1. First Post"
  follow_link(tab, slacker)
  expect tally(tab) == "0/2 0 4"
}

test "a round stays unless the question is answered with Remove" {
  tab = open_link(home_run)
  before = all_that_is_saved(tab)
  open_album(tab)
  tab.click("Remove Home Run")
  if each(true, false) { tab.click("Cancel") } else { tab.press("escape") }
  expect shelf(tab) == ["Home Run Par 2"] and all_that_is_saved(tab) == before
}

test "a finished round that's removed leaves nothing of itself, in any tab" {
  tab = open_link(home_run)
  other = open_tab("/")
  finish_home_run(tab)
  open_album(tab)
  remove(tab, "Home Run")
  expect heading(tab) == "1. First Post" and heading(other) == "1. First Post"
  expect not all_that_is_saved(tab).any(((_, text)) => (text else "").contains("p.c"))
}

test "a tab that slept while its round was removed leaves it, and forgets its result" {
  tab = open_link(home_run)
  finish_home_run(tab)
  tab.press("escape")
  open_workshop(tab)
  choose_each(tab, ["Copy this round", "Leave"])
  tab.hide()
  for key in ["winch-shelf", "winch-bookmark", "winch-scores"] {
    tab.store(:local, key, "\{}", is_heard: false)
  }

  tab.show()
  expect heading(tab) == "1. First Post"

  open_workshop(tab)
  expect verdict_in(tab) == "Par 2"
  choose_each(tab, ["Play it", "Rounds"])
  expect tally(tab) == "0/2 0 2" and shelf(tab) == ["Home Run Par 2"]
}

test "a round can be made and finished when nothing can be saved" {
  tab = open_link(home_run)
  tab.set_storage_full(true)
  open_workshop(tab)
  choose_each(tab, ["Copy this round", "Column 3, row 3", "Anchor"])
  expect verdict_in(tab) == "Par 2"
  tab.click("Play it")
  tab.hide()
  tab.show()
  expect copied_link(tab).contains("chart=p.c/.../..W&")
  finish_home_run(tab)
  expect tab.texts(css(".finish h2")) == ["Gold stamp"]
}

test "whatever is opened, played or removed in two tabs, each round has just its own moves and result" {
  set_time_limit(3m)
  tabs = [open_tab("/"), open_tab("/")]
  for tab in tabs { tab.set_frame_rate(2) }
  var rng = random.new(each(0..3)), model = untouched_cousins(), order = List<Size>()
  for turn in 0..25 {
    (tab, cousin) = (tabs[rng.below(2)], rng.below(model.size))
    model[cousin].sketch.title = "Turn {turn}"
    follow_link(tab, model[cousin].link(space: "+"))
    if not order.has(cousin) { order.insert(0, cousin) }
    model[cousin].play_on(tab, edit rng)
    open_album(tab)
    if rng.below(4) == 0 {
      gone = order.remove(rng.below(order.size))
      remove(tab, model[gone].sketch.title)
      model[gone].forget()
    }

    expect_on_shelf(tab, model, order)
  }
}

test "a tab that hasn't heard of a new title doesn't remove the round under its old one" {
  tab = open_link(home_run)
  choose_each(tab, ["Rounds", "Remove Home Run"])
  retitled = (tab.stored(:local, "winch-shelf") else "").replace("Home Run", "Renamed")
  tab.store(:local, "winch-shelf", retitled, is_heard: false)
  before = all_that_is_saved(tab)
  answer(tab, "Remove")
  expect tab.is_visible(has_changed) and all_that_is_saved(tab) == before
  expect shelf(tab) == ["Renamed Par 2"]
}

test "Remove does nothing if a link has retitled the round, and says so for ten seconds" {
  (first, second) = (open_link(home_run), open_tab("/"))
  choose_each(second, ["Rounds", "Remove Home Run"])
  follow_link(first, "/?chart=p.c/.../..w&bridges=pc2,cw3&title=Away")
  answer(second, "Remove")
  expect shelf(second) == ["Away Par 2"]
  wait(9s)
  expect second.is_visible(has_changed)
  wait(3s)
  expect not second.is_visible(has_changed)
}
