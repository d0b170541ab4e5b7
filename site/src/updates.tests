// "Update this round", which shelving.stet carries out.
import json
import random
import test_tabs { BrowserTab, css, open_blank_tab, open_tab, wait }
import ./cousins { expect_on_shelf, untouched_cousins }
import ./helpers {
  Hand, all_that_is_saved, answer, begin_gift, choose_each, copied_link, finish_home_run,
  follow_hints, follow_link, has_changed, heading, home_run, lengths, link_notice, move_rope,
  open_album, open_link, open_with, open_workshop, press_each, question, remove, saying, shelf,
  shelf_now, slacker, tally, tea, ties, verdict_in,
}
import ./made { Made, Shelf }
import ./sketch { Sketch }

with test_tabs

// Making an update.

const update: Text = "Update this round"
const longer_run = "/?chart=p.c/.../..w&bridges=pc2,cw4&title=Home%20Run"

fn update_round(tab: BrowserTab) {
  tab.click("Update this round")
  answer(tab, "Replace")
}

// Home Run is the middle one.
fn shelve_three(tab: BrowserTab) {
  tab.set_frame_rate(5)
  follow_link(tab, tea)
  follow_link(tab, home_run)
  follow_link(tab, "/?chart=pc/.w&bridges=pc2,cw2&title=Nook")
}

fn expect_longer_run(tab: BrowserTab) {
  expect tab.count(css(".workshop")) == 0 and heading(tab) == "Home Run"
  expect tally(tab) == "0/2 0 4" and tab.texts(css(".rope .length")) == ["2", "4"]
  expect shelf_now(tab) == ["Nook Par 5", "Home Run Par 4", "Tea Par 4"]
  expect copied_link(tab) == longer_run
}

const steps_to_lengthen: List<Text> = [
  "Rounds", "Home Run", "Rounds", "Make a round", "Copy this round", "Bridge B", "Longer",
]

fn with_longer_run() -> BrowserTab {
  tab = open_blank_tab()
  shelve_three(tab)
  choose_each(tab, steps_to_lengthen)
  expect verdict_in(tab) == "Par 4"
  update_round(tab)
  tab
}

test "an update is only offered for a draft with a par, and for a made round" {
  tab = with_longer_run()
  open_workshop(tab)
  choose_each(tab, ["Bridge B", "Remove"])
  expect verdict_in(tab) == "It can't be finished." and not tab.is_visible(update)
  always(
    () => tab.is_visible(update) == (saying(tab) == "Par 4"),
    () => {
      tab.click("Undo")
      expect verdict_in(tab) == "Par 4"
    },
  )

  choose_each(tab, ["Leave", "Rounds", each("There and Back", "Play today's round")])

  open_workshop(tab)
  expect verdict_in(tab) == "Par 4"
  expect tab.texts(css(".verdict button")) == ["Play it", "Copy link"]
}

test "an update names the round that would go, and only Replace replaces it" {
  set_time_limit(3m)
  (hand, tab) = (each(Hand.pointer, Hand.keys, Hand.touch), open_blank_tab())
  if hand is :touch {
    tab.add_touch_screen()
    tab.resize(360, 640)
  }

  tab.set_frame_rate(5)
  follow_link(tab, home_run)
  choose_each(tab, ["Rounds", "Make a round", "Copy this round", "Leave"], by: hand)
  follow_link(tab, tea)
  choose_each(tab, ["Rounds", "Make a round"], by: hand)
  expect verdict_in(tab) == "Par 2"
  before = all_that_is_saved(tab)
  choose_each(tab, [update], by: hand)
  expect question(tab) == "Replace “Tea”?"
  expect tab.texts(css(".confirm button")) == ["Cancel", "Replace"]

  // X would put a rock on the grid, if the workshop heard it.
  if hand is :keys { press_each(tab, "x escape") } else { choose_each(tab, ["Cancel"], by: hand) }
  expect question(tab) == "" and tab.count(css(".workshop")) == 1
  expect all_that_is_saved(tab) == before
  choose_each(tab, ["Leave", "Rounds"], by: hand)
  expect shelf(tab) == ["Tea Par 4", "Home Run Par 2"]

  choose_each(tab, ["Home Run", "Rounds", "Make a round", "Bridge B", "Longer"], by: hand)
  expect verdict_in(tab) == "Par 4"
  choose_each(tab, [update], by: hand)
  expect question(tab) == "Replace “Home Run”?"
  choose_each(tab, ["Replace"], by: hand)
  expect heading(tab) == "Home Run" and shelf_now(tab) == ["Tea Par 4", "Home Run Par 4"]
}

test "an updated round keeps its place on the shelf, and is the same after a reload" {
  tab = with_longer_run()
  expect_longer_run(tab)
  tab.reload()
  expect_longer_run(tab)
}

test "a round is updated by keys alone" {
  set_time_limit(2m)
  tab = open_blank_tab()
  shelve_three(tab)
  choose_each(tab, steps_to_lengthen, by: :keys)
  expect verdict_in(tab) == "Par 4"
  choose_each(tab, [update, "Replace"], by: :keys)
  tab.press("right")
  expect tally(tab) == "1/2 0 4"
  tab.press("r")
  expect_longer_run(tab)
}

test "a round is updated by touch on a phone either way up" {
  set_time_limit(3m)
  (width, height) = each((360, 640), (740, 360))
  tab = open_blank_tab()
  tab.add_touch_screen()
  tab.resize(width, height)
  shelve_three(tab)
  choose_each(tab, steps_to_lengthen, by: :touch)
  expect verdict_in(tab) == "Par 4"
  choose_each(tab, [update, "Replace"], by: :touch)
  expect_longer_run(tab)
}

test "the draft stays for the next update, and a new title alone keeps the result" {
  set_time_limit(2m)
  tab = with_longer_run()
  open_workshop(tab)
  expect ties(tab) == ["A 2", "B 4"]
  choose_each(tab, ["Bridge B", "Longer"])
  tab.type("Title", "Long Run")
  expect verdict_in(tab) == "Par 6"
  update_round(tab)
  expect shelf_now(tab) == ["Nook Par 5", "Long Run Par 6", "Tea Par 4"]
  follow_hints(tab)
  expect tally(tab) == "2/2 6 6"

  tab.press("escape")
  open_workshop(tab)
  tab.type("Title", "Last Run")
  update_round(tab)
  expect heading(tab) == "Last Run" and tally(tab) == "0/2 0 6"
  expect shelf_now(tab) == ["Nook Par 5", "Last Run Best 6, par 6", "Tea Par 4"]
}

test "an earlier link opens what it had in it, and Play it still adds a round" {
  tab = with_longer_run()
  follow_link(tab, "/?chart=p.c/.../..w&bridges=pc2,cw3&title=Old")
  expect tally(tab) == "0/2 0 2" and lengths(tab) == "2 3"
  four: List<Text> = ["Old Par 2", "Nook Par 5", "Home Run Par 4", "Tea Par 4"]
  expect shelf_now(tab) == four
  open_workshop(tab)
  choose_each(tab, ["Bridge B", "Longer"])
  expect verdict_in(tab) == "Par 6"
  tab.click("Play it")
  expect shelf_now(tab) == ["Home Run Par 6"] + four
}

type Arrival = before_the_question | during_the_question | after_the_update

test "a link's round is shelved beside the one that's being updated, whenever its par comes" {
  set_time_limit(5m)
  arrival = each(Arrival.before_the_question, Arrival.during_the_question, Arrival.after_the_update)
  tab = open_link(home_run)
  begin_gift(tab)
  open_workshop(tab)
  choose_each(tab, ["Copy this round", "Bridge B", "Longer"])
  expect verdict_in(tab) == "Par 4"
  if arrival is :before_the_question { wait(1m) }
  tab.click("Update this round")
  if arrival is :during_the_question { wait(1m) }
  expect question(tab) == "Replace “Home Run”?"
  answer(tab, "Replace")
  expect (link_notice(tab) == "Working out the par…") == (arrival is :after_the_update)
  wait(1m)
  expect heading(tab) == "Home Run" and shelf_now(tab) == ["Gift Par 6", "Home Run Par 4"]
}

// What it keeps.

// Updates the round that's being played, from a draft that's put straight into storage.
fn update_to(tab: BrowserTab, chart: Str, bridges: Str, title: Str) {
  tab.store(:local, "winch-draft", json.encode(Sketch { chart, bridges, title }))
  tab.press("escape")
  open_workshop(tab)
  expect verdict_in(tab).starts_with("Par ")
  update_round(tab)
}

test "moves and a result stay with the version that they were played on" {
  tab = open_link(home_run)
  finish_home_run(tab)
  tab.click("Play it again")
  move_rope(tab, "B", "A")
  update_to(tab, "p.c/.../..w", "pc2,cw3", "Renamed")
  expect heading(tab) == "Renamed" and tally(tab) == "1/2 1 2"

  // The same moves would be lawful here, and the old best would beat par.
  update_to(tab, "p.c/.../..w", "pc2,cw4", "Slacker")
  expect tally(tab) == "0/2 0 4" and tab.is_disabled("Undo")
  open_album(tab)
  expect shelf(tab) == ["Slacker Par 4"]

  follow_link(tab, home_run)
  expect tally(tab) == "1/2 1 2"
  open_album(tab)
  expect shelf(tab) == ["Home Run Best 2, par 2", "Slacker Par 4"]
}

test "a round that's updated to match another becomes one with it, in its own place" {
  is_newer = each(true, false)
  tab = open_link(if is_newer { home_run } else { slacker })
  follow_link(tab, "/?chart=pc/.w&bridges=pc2,cw2&title=Nook")
  follow_link(tab, if is_newer { slacker } else { home_run })
  follow_link(tab, home_run)
  finish_home_run(tab)
  follow_link(tab, slacker)
  update_to(tab, "p.c/.../..w", "pc2,cw3", "Twin")
  open_album(tab)
  newest_first: List<Text> = ["Twin Best 2, par 2", "Nook Par 5"]
  expect shelf(tab) == if is_newer { newest_first } else { newest_first.reversed() }
}

test "a round can be updated when nothing can be saved" {
  tab = open_link(home_run)
  tab.set_storage_full(true)
  open_workshop(tab)
  choose_each(tab, ["Copy this round", "Bridge B", "Longer"])
  expect verdict_in(tab) == "Par 4"
  update_round(tab)
  tab.click("Rounds")
  expect lengths(tab) == "2 4" and shelf(tab) == ["Home Run Par 4"]
}

test "a shelf that was saved before there were updates still opens, and can be updated" {
  sketch = `{"chart":"p.c/.../..w","bridges":"pc2,cw3","title":"Old"}`
  tab = open_with(made: `{"rounds":[{"sketch":` + sketch + `,"par":2}]}`)
  choose_each(tab, ["Rounds", "Old"])
  update_to(tab, "p.c/.../..w", "pc2,cw4", "New")
  open_album(tab)
  expect shelf(tab) == ["New Par 4"]
}

// Other tabs.

test "another tab that's playing a round goes on to its new version, and shares its moves" {
  tab = open_link(home_run)
  other = open_tab("/")
  move_rope(other, "B", "A")
  update_to(tab, "p.c/.../..w", "pc2,cw4", "Slacker")
  expect heading(other) == "Slacker" and tally(other) == "0/2 0 4" and lengths(other) == "2 4"
  move_rope(other, "B", "A")
  expect tally(tab) == "1/2 1 4" and lengths(tab) == "3 3"
}

test "a tab that slept through two updates goes on to the second" {
  tab = open_link(home_run)
  var kept = json.decode<Shelf>(tab.stored(:local, "winch-shelf") else "")
  for (bridges, par) in [("pc2,cw4", 4), ("pc2,cw5", 6)] {
    sketch = Sketch { chart: "p.c/.../..w", bridges, title: "Later" }
    seen = kept.snapshot(kept.rounds[0].id()) else panic("it's on the shelf")
    expect kept.update(seen, Made { sketch, par })
  }

  tab.hide()
  tab.store(:local, "winch-shelf", json.encode(kept), is_heard: false)
  tab.show()
  expect heading(tab) == "Later" and tally(tab) == "0/2 0 6"
}

test "an update doesn't bring back a round that another tab has just removed" {
  tab = open_link(home_run)
  open_workshop(tab)
  tab.click("Copy this round")
  expect verdict_in(tab) == "Par 2"
  tab.store(:local, "winch-shelf", "\{}", is_heard: false)
  update_round(tab)
  expect tab.texts(css(".verdict button")) == ["Play it", "Copy link"]
  choose_each(tab, ["Leave", "Rounds"])
  expect heading(tab) == "1. First Post" and shelf(tab).is_empty()
}

test "whatever is updated in two tabs, each version has just its own moves and result" {
  set_time_limit(3m)
  tabs = [open_tab("/"), open_tab("/")]
  for tab in tabs { tab.set_frame_rate(2) }
  var rng = random.new(each(0..3)), model = untouched_cousins()

  // The cousins that are on the shelf, and the one that each tab is playing.
  var order = List<Size>(), playing: List<Size?> = [none, none]
  for turn in 0..25 {
    (side, cousin) = (rng.below(2), rng.below(model.size))
    model[cousin].sketch.title = "Turn {turn}"
    (tab, sketch) = (tabs[side], copy model[cousin].sketch)
    if playing[side] is some(was) and rng.below(3) > 0 {
      update_to(tab, sketch.chart, sketch.bridges, sketch.title)
      order =
        order.filter(it => it == was or it != cousin).map(it => if it == was { cousin } else { it })
      if playing[1 - side] == was { playing[1 - side] = cousin }
    } else {
      follow_link(tab, model[cousin].link(space: "+"))
      if not order.has(cousin) { order.insert(0, cousin) }
    }

    playing[side] = cousin
    for i, shown in playing {
      expect heading(tabs[i])
        == if shown is some(it) { model[it].sketch.title } else { "1. First Post" }
    }

    expect copied_link(tab) == model[cousin].link(space: "%20")
    model[cousin].play_on(tab, edit rng)
    open_album(tab)
    if rng.below(5) == 0 {
      gone = order.remove(rng.below(order.size))
      remove(tab, model[gone].sketch.title)
      model[gone].forget()
      playing = playing.map(it => if it == gone { none } else { it })
    }

    expect_on_shelf(tab, model, order)
    tab.click("Close")
  }
}

// A question that's open while another tab acts.

fn lengthen_b(tab: BrowserTab, par: Int) {
  choose_each(tab, ["Bridge B", "Longer"])
  expect verdict_in(tab) == "Par {par}"
}

test "Remove says so, and forgets nothing, if another tab has updated the round" {
  (first, second) = (open_link(home_run), open_tab("/"))
  move_rope(second, "A", "B")
  choose_each(second, ["Rounds", "Remove Home Run"])
  open_workshop(first)
  first.click("Copy this round")
  lengthen_b(first, par: 4)
  update_round(first)
  expect not second.is_visible(has_changed)
  answer(second, "Remove")
  expect second.is_visible(has_changed) and shelf(second) == ["Home Run Par 4"]
  follow_link(second, home_run)
  expect tally(second).ends_with(" 1 2")
}

test "Replace says so, and changes nothing, if another tab has updated the round" {
  (first, second) = (open_link(home_run), open_tab("/"))
  open_workshop(first)
  first.click("Copy this round")
  lengthen_b(first, par: 4)
  first.click("Update this round")
  open_workshop(second)
  lengthen_b(second, par: 6)
  update_round(second)
  answer(first, "Replace")
  expect first.is_visible(has_changed)
  first.click("Leave")
  expect shelf_now(first) == ["Home Run Par 6"]
}

// What another tab does while a question is open.
type Meddling =
  | nothing
  | play
  | edit_draft
  | open_its_link
  | update_another
  | retitle
  | redraw
  | change_and_change_back
  | change_and_open_its_link
  | update_another_to_match
  | remove

// Returns true if it updates Home Run, or removes it.
fn Meddling.carry_out(self, tab: BrowserTab) -> Bool {
  (chart, nook) = ("p.c/.../..w", "/?chart=pc/.w&bridges=pc2,cw2&title=Nook")
  match self {
    :nothing => {}
    :play => move_rope(tab, "B", "A")
    :edit_draft =>
      tab.store(:local, "winch-draft", json.encode(Sketch { chart, bridges: "pc2,cw5", title: "" }))
    :open_its_link => follow_link(tab, home_run)
    :update_another => {
      follow_link(tab, nook)
      update_to(tab, "pc/.w", "pc2,cw2", "Cranny")
    }
    :retitle => update_to(tab, chart, "pc2,cw3", "Renamed")
    :redraw => update_to(tab, chart, "pc2,cw5", "Home Run")
    :change_and_change_back => for bridges in ["pc2,cw5", "pc2,cw3"] {
      update_to(tab, chart, bridges, "Home Run")
    }
    :change_and_open_its_link => {
      update_to(tab, chart, "pc2,cw5", "Home Run")
      follow_link(tab, home_run)
    }
    :update_another_to_match => {
      follow_link(tab, nook)
      update_to(tab, chart, "pc2,cw3", "Home Run")
    }
    :remove => {
      open_album(tab)
      remove(tab, "Home Run")
    }
  }

  self is not (:nothing | :play | :edit_draft | :open_its_link | :update_another)
}

test "whatever another tab does meanwhile, a yes acts on the round that was named, or on nothing" {
  set_time_limit(3m)
  (reply, meddling) = (each("Remove", "Replace"), Meddling.all[each(0..Meddling.all.size)])
  (tab, other) = (open_link(home_run), open_tab("/"))
  move_rope(tab, "A", "B")
  if reply == "Remove" {
    choose_each(tab, ["Rounds", "Remove Home Run"])
  } else {
    open_workshop(tab)
    tab.click("Copy this round")
    lengthen_b(tab, par: 4)
    tab.click("Update this round")
  }

  is_changed = meddling.carry_out(other)
  before = all_that_is_saved(tab)
  expect question(tab) == "{reply} “Home Run”?"
  answer(tab, reply)
  expect tab.is_visible(has_changed) == is_changed
  if is_changed {
    expect all_that_is_saved(tab) == before
    return
  }

  tab.reload()
  var expected = List<Text>()
  if meddling is :update_another { expected.push("Cranny Par 5") }
  if reply == "Replace" { expected.push("Home Run Par 4") }
  expect shelf_now(tab) == expected
}
