import random
import test_tabs { BrowserTab, css, open_tab, wait }
import ./cousins { expect_on_shelf, untouched_cousins }
import ./helpers {
  all_that_is_saved, answer, choose_each, copied_link, finish_home_run, follow_link, heading,
  home_run, lengths, move_rope, open_album, open_link, open_with, open_workshop, question, shelf,
  shelf_now, stamp_count, tally, update_round, verdict_in,
}

with test_tabs

const slacker = "/?chart=p.c/.../..w&bridges=pc2,cw4"

fn remove(tab: BrowserTab, title: Str) {
  tab.click("Remove {title}")
  answer(tab, "Remove")
}

test "a made round's result is on its own shelf, and isn't one of the twenty" {
  tab = open_link(home_run)
  finish_home_run(tab)
  open_album(tab)
  expect shelf(tab) == ["Home Run Best 2, par 2"] and tab.count(css(".made .medal-gold")) == 1
  expect stamp_count(tab) == "0 of 20 stamps, 0 gold"
  expect tab.attribute("There and Back", "aria-description") == "Par 2"
}

test "the same chart is the same round, and one that's removed takes only its own moves along" {
  tab = open_link(home_run)
  finish_home_run(tab)
  follow_link(tab, "/?chart=...../.p.c./...../...w.&bridges=pc2,cw3&title=Again&par=1")
  open_album(tab)
  expect tally(tab) == "0/2 0 2" and shelf(tab) == ["Again Best 2, par 2"]

  follow_link(tab, slacker)
  expect heading(tab) == "Home-made Round" and tally(tab) == "0/2 0 4"
  move_rope(tab, "B", "A")
  open_album(tab)
  expect shelf(tab) == ["Home-made Round Par 4", "Again Best 2, par 2"]
  remove(tab, "Home-made Round")
  expect heading(tab) == "1. First Post" and shelf(tab) == ["Again Best 2, par 2"]
  tab.reload()
  expect heading(tab) == "1. First Post"
  follow_link(tab, slacker)
  expect tally(tab) == "0/2 0 4"
}

test "a round stays unless the question is answered with Remove" {
  tab = open_link(home_run)
  before = all_that_is_saved(tab)
  open_album(tab)
  tab.click("Remove Home Run")
  if each(true, false) { tab.click("Cancel") } else { tab.press("escape") }
  expect shelf(tab) == ["Home Run Par 2"] and all_that_is_saved(tab) == before
}

test "a finished round that's removed leaves nothing of itself, in any tab" {
  tab = open_link(home_run)
  other = open_tab("/")
  finish_home_run(tab)
  open_album(tab)
  remove(tab, "Home Run")
  expect heading(tab) == "1. First Post" and heading(other) == "1. First Post"
  expect not all_that_is_saved(tab).any(((_, text)) => (text else "").contains("p.c"))
}

test "a tab that slept while its round was removed leaves it, and forgets its result" {
  tab = open_link(home_run)
  finish_home_run(tab)
  tab.press("escape")
  open_workshop(tab)
  choose_each(tab, ["Copy this round", "Leave"])
  tab.hide()
  for key in ["winch-shelf", "winch-bookmark", "winch-scores"] {
    tab.store(:local, key, "\{}", is_heard: false)
  }

  tab.show()
  expect heading(tab) == "1. First Post"

  open_workshop(tab)
  expect verdict_in(tab) == "Par 2"
  choose_each(tab, ["Play it", "Rounds"])
  expect tally(tab) == "0/2 0 2" and shelf(tab) == ["Home Run Par 2"]
}

test "a round can be made and finished when nothing can be saved" {
  tab = open_link(home_run)
  tab.set_storage_full(true)
  open_workshop(tab)
  choose_each(tab, ["Copy this round", "Column 3, row 3", "Anchor"])
  expect verdict_in(tab) == "Par 2"
  tab.click("Play it")
  tab.hide()
  tab.show()
  expect copied_link(tab).contains("chart=p.c/.../..W&")
  finish_home_run(tab)
  expect tab.texts(css(".finish h2")) == ["Gold stamp"]
}

test "whatever is opened, played or removed in two tabs, each round has just its own moves and result" {
  set_time_limit(3m)
  tabs = [open_tab("/"), open_tab("/")]
  for tab in tabs { tab.set_frame_rate(2) }
  var rng = random.new(each(0..3)), model = untouched_cousins(), order = List<Size>()
  for turn in 0..25 {
    (tab, cousin) = (tabs[rng.below(2)], rng.below(model.size))
    model[cousin].sketch.title = "Turn {turn}"
    follow_link(tab, model[cousin].link(space: "+"))
    if not order.has(cousin) { order.insert(0, cousin) }
    model[cousin].play_on(tab, edit rng)
    open_album(tab)
    if rng.below(4) == 0 {
      gone = order.remove(rng.below(order.size))
      remove(tab, model[gone].sketch.title)
      model[gone].forget()
    }

    expect_on_shelf(tab, model, order)
  }
}

// Updates the round that's being played, from a draft that's put straight into storage.
fn update_to(tab: BrowserTab, chart: Str, bridges: Str, title: Str) {
  tab.store(:local, "winch-draft", json.encode(Sketch { chart, bridges, title }))
  tab.press("escape")
  open_workshop(tab)
  expect verdict_in(tab).starts_with("Par ")
  update_round(tab)
}

test "moves and a result stay with the version that they were played on" {
  tab = open_link(home_run)
  finish_home_run(tab)
  tab.click("Play it again")
  move_rope(tab, "B", "A")
  update_to(tab, "p.c/.../..w", "pc2,cw3", "Renamed")
  expect heading(tab) == "Renamed" and tally(tab) == "1/2 1 2"

  // The same moves would be lawful here, and the old best would beat par.
  update_to(tab, "p.c/.../..w", "pc2,cw4", "Slacker")
  expect tally(tab) == "0/2 0 4" and tab.is_disabled("Undo")
  open_album(tab)
  expect shelf(tab) == ["Slacker Par 4"]

  follow_link(tab, home_run)
  expect tally(tab) == "1/2 1 2"
  open_album(tab)
  expect shelf(tab) == ["Home Run Best 2, par 2", "Slacker Par 4"]
}

test "a round that's updated to match another becomes one with it, in its own place" {
  is_newer = each(true, false)
  tab = open_link(if is_newer { home_run } else { slacker })
  follow_link(tab, "/?chart=pc/.w&bridges=pc2,cw2&title=Nook")
  follow_link(tab, if is_newer { slacker } else { home_run })
  follow_link(tab, home_run)
  finish_home_run(tab)
  follow_link(tab, slacker)
  update_to(tab, "p.c/.../..w", "pc2,cw3", "Twin")
  open_album(tab)
  newest_first: List<Text> = ["Twin Best 2, par 2", "Nook Par 5"]
  expect shelf(tab) == if is_newer { newest_first } else { newest_first.reversed() }
}

test "an update doesn't bring back a round that another tab has just removed" {
  tab = open_link(home_run)
  open_workshop(tab)
  tab.click("Copy this round")
  expect verdict_in(tab) == "Par 2"
  tab.store(:local, "winch-shelf", "\{}", is_heard: false)
  update_round(tab)
  expect tab.texts(css(".verdict button")) == ["Play it", "Copy link"]
  choose_each(tab, ["Leave", "Rounds"])
  expect heading(tab) == "1. First Post" and shelf(tab).is_empty()
}

test "a round can be updated when nothing can be saved" {
  tab = open_link(home_run)
  tab.set_storage_full(true)
  open_workshop(tab)
  choose_each(tab, ["Copy this round", "Bridge B", "Longer"])
  expect verdict_in(tab) == "Par 4"
  update_round(tab)
  tab.click("Rounds")
  expect lengths(tab) == "2 4" and shelf(tab) == ["Home Run Par 4"]
}

test "another tab that's playing a round goes on to its new version, and shares its moves" {
  tab = open_link(home_run)
  other = open_tab("/")
  move_rope(other, "B", "A")
  update_to(tab, "p.c/.../..w", "pc2,cw4", "Slacker")
  expect heading(other) == "Slacker" and tally(other) == "0/2 0 4" and lengths(other) == "2 4"
  move_rope(other, "B", "A")
  expect tally(tab) == "1/2 1 4" and lengths(tab) == "3 3"
}

test "a tab that slept through two updates goes on to the second" {
  tab = open_link(home_run)
  var kept = json.decode<Shelf>(tab.stored(:local, "winch-shelf") else "")
  for (bridges, par) in [("pc2,cw4", 4), ("pc2,cw5", 6)] {
    sketch = Sketch { chart: "p.c/.../..w", bridges, title: "Later" }
    seen = kept.snapshot(kept.rounds[0].id()) else panic("it's on the shelf")
    expect kept.update(seen, Made { sketch, par })
  }

  tab.hide()
  tab.store(:local, "winch-shelf", json.encode(kept), is_heard: false)
  tab.show()
  expect heading(tab) == "Later" and tally(tab) == "0/2 0 6"
}

test "a shelf that was saved before there were updates still opens, and can be updated" {
  sketch = `{"chart":"p.c/.../..w","bridges":"pc2,cw3","title":"Old"}`
  tab = open_with(made: `{"rounds":[{"sketch":` + sketch + `,"par":2}]}`)
  choose_each(tab, ["Rounds", "Old"])
  update_to(tab, "p.c/.../..w", "pc2,cw4", "New")
  open_album(tab)
  expect shelf(tab) == ["New Par 4"]
}

test "whatever is updated in two tabs, each version has just its own moves and result" {
  set_time_limit(3m)
  tabs = [open_tab("/"), open_tab("/")]
  for tab in tabs { tab.set_frame_rate(2) }
  var rng = random.new(each(0..3)), model = untouched_cousins()

  // The cousins that are on the shelf, and the one that each tab is playing.
  var order = List<Size>(), playing: List<Size?> = [none, none]
  for turn in 0..25 {
    (side, cousin) = (rng.below(2), rng.below(model.size))
    model[cousin].sketch.title = "Turn {turn}"
    (tab, sketch) = (tabs[side], copy model[cousin].sketch)
    if playing[side] is some(was) and rng.below(3) > 0 {
      update_to(tab, sketch.chart, sketch.bridges, sketch.title)
      order =
        order.filter(it => it == was or it != cousin).map(it => if it == was { cousin } else { it })
      if playing[1 - side] == was { playing[1 - side] = cousin }
    } else {
      follow_link(tab, model[cousin].link(space: "+"))
      if not order.has(cousin) { order.insert(0, cousin) }
    }

    playing[side] = cousin
    for i, shown in playing {
      expect heading(tabs[i])
        == if shown is some(it) { model[it].sketch.title } else { "1. First Post" }
    }

    expect copied_link(tab) == model[cousin].link(space: "%20")
    model[cousin].play_on(tab, edit rng)
    open_album(tab)
    if rng.below(5) == 0 {
      gone = order.remove(rng.below(order.size))
      remove(tab, model[gone].sketch.title)
      model[gone].forget()
      playing = playing.map(it => if it == gone { none } else { it })
    }

    expect_on_shelf(tab, model, order)
    tab.click("Close")
  }
}

const has_changed = "That round has changed, so nothing was done."

fn lengthen_b(tab: BrowserTab, par: Int) {
  choose_each(tab, ["Bridge B", "Longer"])
  expect verdict_in(tab) == "Par {par}"
}

test "Remove says so, and forgets nothing, if another tab has updated the round" {
  (first, second) = (open_link(home_run), open_tab("/"))
  move_rope(second, "A", "B")
  choose_each(second, ["Rounds", "Remove Home Run"])
  open_workshop(first)
  first.click("Copy this round")
  lengthen_b(first, par: 4)
  update_round(first)
  expect not second.is_visible(has_changed)
  answer(second, "Remove")
  expect second.is_visible(has_changed) and shelf(second) == ["Home Run Par 4"]
  follow_link(second, home_run)
  expect tally(second).ends_with(" 1 2")
}

test "Replace says so, and changes nothing, if another tab has updated the round" {
  (first, second) = (open_link(home_run), open_tab("/"))
  open_workshop(first)
  first.click("Copy this round")
  lengthen_b(first, par: 4)
  first.click("Update this round")
  open_workshop(second)
  lengthen_b(second, par: 6)
  update_round(second)
  answer(first, "Replace")
  expect first.is_visible(has_changed)
  first.click("Leave")
  expect shelf_now(first) == ["Home Run Par 6"]
}

// What another tab does while a question is open.
type Meddling =
  | nothing
  | play
  | edit_draft
  | open_its_link
  | update_another
  | retitle
  | redraw
  | change_and_change_back
  | change_and_open_its_link
  | update_another_to_match
  | remove

// Returns true if it updates Home Run, or removes it.
fn Meddling.carry_out(self, tab: BrowserTab) -> Bool {
  (chart, nook) = ("p.c/.../..w", "/?chart=pc/.w&bridges=pc2,cw2&title=Nook")
  match self {
    :nothing => {}
    :play => move_rope(tab, "B", "A")
    :edit_draft =>
      tab.store(:local, "winch-draft", json.encode(Sketch { chart, bridges: "pc2,cw5", title: "" }))
    :open_its_link => follow_link(tab, home_run)
    :update_another => {
      follow_link(tab, nook)
      update_to(tab, "pc/.w", "pc2,cw2", "Cranny")
    }
    :retitle => update_to(tab, chart, "pc2,cw3", "Renamed")
    :redraw => update_to(tab, chart, "pc2,cw5", "Home Run")
    :change_and_change_back => for bridges in ["pc2,cw5", "pc2,cw3"] {
      update_to(tab, chart, bridges, "Home Run")
    }
    :change_and_open_its_link => {
      update_to(tab, chart, "pc2,cw5", "Home Run")
      follow_link(tab, home_run)
    }
    :update_another_to_match => {
      follow_link(tab, nook)
      update_to(tab, chart, "pc2,cw3", "Home Run")
    }
    :remove => {
      open_album(tab)
      remove(tab, "Home Run")
    }
  }

  self is not (:nothing | :play | :edit_draft | :open_its_link | :update_another)
}

test "whatever another tab does meanwhile, a yes acts on the round that was named, or on nothing" {
  set_time_limit(3m)
  (reply, meddling) = (each("Remove", "Replace"), Meddling.all[each(0..Meddling.all.size)])
  (tab, other) = (open_link(home_run), open_tab("/"))
  move_rope(tab, "A", "B")
  if reply == "Remove" {
    choose_each(tab, ["Rounds", "Remove Home Run"])
  } else {
    open_workshop(tab)
    tab.click("Copy this round")
    lengthen_b(tab, par: 4)
    tab.click("Update this round")
  }

  is_changed = meddling.carry_out(other)
  before = all_that_is_saved(tab)
  expect question(tab) == "{reply} “Home Run”?"
  answer(tab, reply)
  expect tab.is_visible(has_changed) == is_changed
  if is_changed {
    expect all_that_is_saved(tab) == before
    return
  }

  tab.reload()
  var expected = List<Text>()
  if meddling is :update_another { expected.push("Cranny Par 5") }
  if reply == "Replace" { expected.push("Home Run Par 4") }
  expect shelf_now(tab) == expected
}

test "a tab that hasn't heard of a new title doesn't remove the round under its old one" {
  tab = open_link(home_run)
  choose_each(tab, ["Rounds", "Remove Home Run"])
  retitled = (tab.stored(:local, "winch-shelf") else "").replace("Home Run", "Renamed")
  tab.store(:local, "winch-shelf", retitled, is_heard: false)
  before = all_that_is_saved(tab)
  answer(tab, "Remove")
  expect tab.is_visible(has_changed) and all_that_is_saved(tab) == before
  expect shelf(tab) == ["Renamed Par 2"]
}

test "Remove does nothing if a link has retitled the round, and says so for ten seconds" {
  (first, second) = (open_link(home_run), open_tab("/"))
  choose_each(second, ["Rounds", "Remove Home Run"])
  follow_link(first, "/?chart=p.c/.../..w&bridges=pc2,cw3&title=Away")
  answer(second, "Remove")
  expect shelf(second) == ["Away Par 2"]
  wait(9s)
  expect second.is_visible(has_changed)
  wait(3s)
  expect not second.is_visible(has_changed)
}
