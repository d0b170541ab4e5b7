// Steps and questions that the page tests share.
import json
import test_tabs { BrowserTab, becomes_true, css, open_blank_tab, open_tab, wait }
import time { Date }
import url
import ./bookmark { Bookmark }
import ./hints { Patience }
import ./journal { Journal, Move }
import ./levels { Level, levels }
import ./words

// Opening the page.

pub const home_run = "/?chart=p.c/.../..w&bridges=pc2,cw3&title=Home%20Run"
pub const slacker = "/?chart=p.c/.../..w&bridges=pc2,cw4"
pub const tea = "/?chart=.tl.W/p..x./g...x&bridges=pt3,lt2,lw3,gp1&title=Tea"

pub const tea_and_cake =
  "/?chart=.tl.W/p..x./g...x&bridges=pt3,lt2,lw3,gp1&title=%3Cb%3ETea%20%26%20Cake"

// Its par takes some seconds to work out.
pub const gift = "/?chart=s....w./......./..g.p../......./......./.x...bm/t...l..&bridges=lp4,pg2,pb4,lt4,ts6,bm1,sw5&title=Gift"

// Opens the page at a round, counting from 1.
pub fn open_round(number: Int) -> BrowserTab {
  tab = open_tab("/")
  go_to_round(tab, number)
  tab
}

// Opens the page as if an earlier visit had saved these.
pub fn open_with(bookmark: Str? = none, scores: Str? = none, made: Str? = none) -> BrowserTab {
  tab = open_blank_tab()
  tab.store(:local, "winch-bookmark", bookmark)
  tab.store(:local, "winch-scores", scores)
  tab.store(:local, "winch-shelf", made)
  tab.visit("/")
  tab
}

pub fn bookmark_at(level: Str, moves: [Move]) -> Text { json.encode(Bookmark { level, moves }) }

// Goes to a link, and waits for its par to be worked out.
pub fn follow_link(tab: BrowserTab, link: Str) {
  tab.visit(link)
  expect becomes_true(60s, () => link_notice(tab) != "Working out the par…")
}

pub fn open_link(link: Str) -> BrowserTab {
  tab = open_blank_tab()
  tab.set_frame_rate(5)
  follow_link(tab, link)
  tab
}

pub fn begin_gift(tab: BrowserTab) {
  tab.set_frame_rate(5)
  tab.visit(gift)
  expect link_notice(tab) == "Working out the par…"
}

pub fn all_that_is_saved(tab: BrowserTab) -> List<(Text, Text?)> {
  tab.stored_keys(:local).map(key => (key, tab.stored(:local, key)))
}

// Choosing and pressing.

pub type Hand = pointer | keys | touch

pub fn choose_each(tab: BrowserTab, targets: [Text], by: Hand = :pointer) {
  for target in targets {
    match by {
      :pointer => tab.click(target)
      :keys => {
        tab_to(tab, target)
        tab.press("enter")
      }
      :touch => {
        // A tap just after one on another control in the same place is ignored, as a double press.
        wait(500ms)
        tab.tap(target)
      }
    }
  }
}

pub fn tab_to(tab: BrowserTab, target: Str) {
  for _ in 0..60 {
    if tab.is_focused(target) { return }
    tab.press("tab")
  }

  panic("Tab doesn't lead to {target}")
}

pub fn press_each(tab: BrowserTab, sequence: Str) {
  for key in sequence.words() { tab.press(key) }
}

// Playing a round.

pub fn move_rope(tab: BrowserTab, shorten: Str, lengthen: Str) {
  tab.click("Bridge {shorten}")
  tab.click("Bridge {lengthen}")
  wait(2s)
}

pub fn walk_to(tab: BrowserTab, place: Str) {
  tab.click("Walk to the {place}")
  wait(2s)
}

// Makes a lawful move by the keys, and in the journal that follows what the page should have.
pub fn play_move(tab: BrowserTab, edit journal: Journal, move: Move) {
  (sky, carrier) = (copy journal.round.sky, journal.round.carrier)
  expect journal.make(move)
  match move {
    :cross(bridge) => tab.press(match sky.bridges[bridge].heading_from(carrier, sky.islands) {
      :north => "up"
      :east => "right"
      :south => "down"
      :west => "left"
    })
    :winch(shorten, lengthen) => for bridge in [shorten, lengthen] {
      tab.press(words.letter_of(bridge).lower_ascii())
    }
  }
}

pub fn finish_home_run(tab: BrowserTab) {
  walk_to(tab, "Cottage")
  move_rope(tab, "B", "A")
  walk_to(tab, "Windmill")
  walk_to(tab, "Cottage")
  move_rope(tab, "A", "B")
  walk_to(tab, "Post Office")
}

pub fn heading(tab: BrowserTab) -> Text { tab.texts(css(".game > hgroup h2")).join("") }

// Whether this is the round's heading, and no dialog is open over it.
pub fn is_playing(tab: BrowserTab, title: Str) -> Bool {
  heading(tab) == title and tab.count(css("h2")) == 1
}

pub fn status(tab: BrowserTab) -> Text { tab.texts(css(".advice p")).join("") }

// The letters delivered, the winches and the par.
pub fn tally(tab: BrowserTab) -> Text { tab.texts(css(".tally dd")).join(" ") }

// The length on each bridge's badge.
pub fn lengths(tab: BrowserTab) -> Text { tab.texts(css(".bridge-badge .length")).join(" ") }

pub fn position_of(tab: BrowserTab, place: Str) -> Text? {
  tab.attribute("Walk to the {place}", "transform")
}

pub fn carrier_position(tab: BrowserTab) -> Text? { tab.attribute(css(".carrier"), "transform") }

pub fn link_notice(tab: BrowserTab) -> Text { tab.texts(css("footer .link-notice p")).join("") }

// The link that "Copy link" gives, from its path on.
pub fn copied_link(tab: BrowserTab) -> Text {
  tab.click("Copy link")
  link = url.parse(tab.copied() else "") else panic("it isn't an address")
  expect link.normalized_host() is not none
  "{link.path}?{link.query else ""}"
}

// Hints.

pub const thinking = "She's looking at her map…"

pub fn ask_for_hint(tab: BrowserTab) -> Text {
  tab.click("Hint")
  expect becomes_true(60s, () => status(tab) != thinking)
  status(tab)
}

// The text between two others.
fn part(text: Str, before: Str, after: Str) -> Text? {
  rest = try text.cut_text(before).1
  (found, some(_)) = rest.cut_text(after) else return none
  found
}

// Does just what the words of a hint say.
pub fn obey(tab: BrowserTab, hint: Str) {
  place = part(hint, "Walk to the ", ".")
    else part(hint, "way to the ", " is")
    else part(hint, "Choose the ", " to")
  if place is some(name) { tab.click("Walk to the {name}") }
  if part(hint, "winch in ", " ") is some(shorten) {
    tab.click("Bridge {shorten}")
    tab.click("Bridge {part(hint, "rope to ", ".") else "?"}")
  }
}

pub fn follow_hints(tab: BrowserTab, most: Int = 30) {
  for _ in 0..most {
    if not tab.is_disabled("Hint") { obey(tab, ask_for_hint(tab)) }
  }

  expect becomes_true(10s, () => tab.is_visible("Gold stamp"))
}

pub data LittlePatience {}

pub LittlePatience is Patience {
  fn positions(self) -> Size { 300 }

  fn positions_a_frame(self) -> Size { 150 }
}

// The album.

// The page may have the card of a finished round on it.
pub fn open_album(tab: BrowserTab) {
  tab.press("escape")
  tab.click("Rounds")
}

pub fn go_to_round(tab: BrowserTab, number: Int) {
  tab.click("Rounds")
  tab.click(levels[number - 1].title)
}

pub fn open_today(tab: BrowserTab) {
  tab.click("Rounds")
  tab.click("Play today's round")
}

// A test begins on March 1, 2027.
pub fn march(day: Int) -> Date { Date.of(2027, 3, day) else panic("no such day") }

// The buttons for other days' rounds, in an album that's open.
pub fn other_days(tab: BrowserTab) -> List<Text> {
  tab.texts(css(".album button")).filter(label => label.starts_with("Go on with"))
}

pub fn stamp_count(tab: BrowserTab) -> Text { tab.texts(css(".album hgroup p")).join("") }

// What's on the shelf "Made by hand", in an album that's open.
pub fn shelf(tab: BrowserTab) -> List<Text> { tab.texts(css(".made .caption")) }

// The same, when it's closed.
pub fn shelf_now(tab: BrowserTab) -> List<Text> {
  tab.click("Rounds")
  captions = shelf(tab)
  tab.click("Close")
  captions
}

pub fn question(tab: BrowserTab) -> Text { tab.texts(css(".confirm h2")).join("") }

pub fn answer(tab: BrowserTab, reply: Str) { tab.click(css(".confirm button", text: reply)) }

pub fn remove(tab: BrowserTab, title: Str) {
  tab.click("Remove {title}")
  answer(tab, "Remove")
}

pub const has_changed = "That round has changed, so nothing was done."

// The workshop.

pub fn open_workshop(tab: BrowserTab) {
  tab.click("Rounds")
  tab.click("Make a round")
}

pub fn square(column: Int, row: Int) -> Text { "Column {column}, row {row}" }

// Each step of making Home Run, and the verdict after it.
pub const home_run_steps: List<(List<Text>, Text)> = [
  ([square(2, 2), "Post Office"], "It needs a Post Office and a house."),
  ([square(4, 2), "Cottage"], "It can't be finished."),
  ([square(2, 2), "Tie", square(4, 2)], "It needs no winch."),
  ([square(4, 4), "Windmill", square(4, 2), "Tie", square(4, 4), "Longer"], "Par 2"),
]

// What the workshop says of its draft right now.
pub fn saying(tab: BrowserTab) -> Text { tab.texts(css(".verdict p")).join("") }

// The same, once it has been worked out.
pub fn verdict_in(tab: BrowserTab) -> Text {
  expect becomes_true(60s, () => saying(tab) != "Working out the par…")
  saying(tab)
}

pub fn guidance(tab: BrowserTab) -> Text { tab.texts(css(".controls p")).join("") }

pub fn ties(tab: BrowserTab) -> List<Text> { tab.texts(css(".ties button")) }
