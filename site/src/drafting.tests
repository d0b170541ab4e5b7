import test_tabs { BrowserTab, css, open_tab, wait }
import ./helpers {
  all_that_is_saved, choose_each, copied_link, finish_home_run, heading, home_run, move_rope,
  open_link, open_round, open_workshop, press_each, saying, shelf, tally, ties, verdict_in, walk_to,
}
import ./levels { levels }

with test_tabs

const incomplete = "It needs a Post Office and a house."

fn copy_of(number: Int) -> BrowserTab {
  tab = open_round(number)
  open_workshop(tab)
  tab.click("Copy this round")
  tab
}

fn names(tab: BrowserTab) -> List<Text> { tab.texts(css(".workbench .name")) }

test "with nothing saved, the draft is empty and can't be played" {
  tab = open_tab("/")
  open_workshop(tab)
  expect saying(tab) == incomplete and names(tab).is_empty() and tab.is_disabled("Undo")
  expect not tab.is_visible("Play it") and not tab.is_visible("Copy link")
  expect all_that_is_saved(tab).is_empty()
}

test "a copy is of the round's start, and the workshop leaves the round alone" {
  tab = open_round(20)
  walk_to(tab, "Observatory")
  move_rope(tab, "F", "E")
  before = tally(tab)
  open_workshop(tab)
  tab.click("Copy this round")
  expect verdict_in(tab) == "Par 9" and tab.count(css(".workbench .rock")) == 2
  expect tab.count(css(".workbench .anchor")) == 1 and tab.count(css(".workbench .deck")) == 7
  expect copied_link(tab)
    == "/?chart=...w/x.b./.po./t.c./..L./..x.&bridges=po1,pt2,co1,ow4,lc1,bo2,tc2&title=Last%20Collection"
  press_each(tab, "z r left d a l")
  tab.click("Leave")
  expect heading(tab) == "20. Last Collection" and tally(tab) == before and before.ends_with(" 1 9")
}

test "a copy of each round has that round's par" {
  set_time_limit(2m)
  number = each(1..=levels.size)
  expect verdict_in(copy_of(number)) == "Par {levels[number - 1].par}"
}

test "a verdict that was still being worked out is never shown for the next draft" {
  tab = copy_of(20)
  expect saying(tab) == "Working out the par…" and not tab.is_visible("Play it")
  tab.click("Clear")
  always(() => saying(tab) == incomplete, () => wait(5s))
  expect tab.value("Title") == "" and names(tab).is_empty()
  tab.click("Undo")
  expect saying(tab) == "Working out the par…" and verdict_in(tab) == "Par 9"
}

test "a title is cut at 24 characters, keeps the verdict, and is undone all at once" {
  tab = copy_of(2)
  expect verdict_in(tab) == "Par 2"
  always(() => saying(tab) == "Par 2", () => tab.type("Title", "A very long way round the houses"))
  expect tab.value("Title") == "A very long way round th"
  tab.click("Undo")
  expect tab.value("Title") == "There and Back"
  tab.type("Title", " ")
  expect copied_link(tab).ends_with("&title=Home-made%20Round")
}

test "Play it starts the draft as a round of its own, and keeps the draft" {
  tab = copy_of(2)
  tab.type("Title", "Mine")
  expect verdict_in(tab) == "Par 2"
  tab.click("Play it")
  expect heading(tab) == "Mine" and tally(tab) == "0/2 0 2"
  finish_home_run(tab)
  tab.reload()
  tab.click(css(".finish button", text: "See your stamps"))
  expect shelf(tab) == ["Mine Best 2, par 2"]
  expect tab.attribute("There and Back", "aria-description") == "Par 2"
  tab.click("Make a round")
  expect names(tab) == ["Post Office", "Cottage", "Windmill"] and tab.value("Title") == "Mine"
}

test "two tabs share the draft, and Undo in one can't wipe out the other's work" {
  (tab, other) = (copy_of(2), copy_of(1))
  expect names(tab) == ["Grove", "Post Office", "Cottage"] and verdict_in(tab) == "Par 1"
  expect tab.is_disabled("Undo")
  other.click("Undo")
  expect verdict_in(tab) == "Par 2"
}

test "a reload keeps the draft, and ends Undo" {
  tab = open_link(home_run)
  open_workshop(tab)
  choose_each(tab, ["Copy this round", "Bridge B", "Longer"])
  expect tab.is_enabled("Undo")
  tab.reload()
  open_workshop(tab)
  expect tab.is_disabled("Undo") and tab.value("Title") == "Home Run"
  expect ties(tab) == ["A 2", "B 4"] and verdict_in(tab) == "Par 4"
}

test "a tab that slept through another's edit has that draft when it's shown" {
  tab = copy_of(2)
  tab.hide()
  tab.store(:local, "winch-draft", `{"chart":"pg","bridges":"","title":""}`, is_heard: false)
  tab.show()
  expect names(tab) == ["Post Office", "Grove"] and tab.is_disabled("Undo")
}
