// Steps and questions that the page tests share.
import json
import test_tabs { BrowserTab, css, open_blank_tab, open_tab, role, wait }
import ./bookmark { Bookmark }
import ./journal { Journal, Move }
import ./levels { Level, levels }

// Opens the page at a round, counting from 1.
pub fn open_round(number: Int) -> BrowserTab {
  tab = open_tab("/")
  go_to_round(tab, number)
  tab
}

// Opens the page as if these moves had been made on an earlier visit.
pub fn open_at(level: Str, moves: [Move]) -> BrowserTab {
  tab = open_blank_tab()
  tab.store(:local, "winch-bookmark", json.encode(Bookmark { level, moves }))
  tab.visit("/")
  tab
}

// Gives a bridge as much rope as the Post Office can winch in, so that it hangs as low as it will.
pub fn sagging(level: Level, bridge: Size) -> Journal {
  var journal = Journal(level.start())
  for _ in 0..3 {
    for shorten in 0..journal.round.sky.bridges.size { _ = journal.make(:winch(shorten, bridge)) }
  }

  journal
}

pub fn go_to_round(tab: BrowserTab, number: Int) {
  tab.click("Rounds")
  tab.click(levels[number - 1].title)
}

pub fn move_rope(tab: BrowserTab, shorten: Str, lengthen: Str) {
  tab.click("Bridge {shorten}")
  tab.click("Bridge {lengthen}")
  wait(2s)
}

pub fn walk_to(tab: BrowserTab, place: Str) {
  tab.click("Walk to the {place}")
  wait(2s)
}

pub fn status(tab: BrowserTab) -> Text { tab.texts(css(".advice p")).join("") }

// The letters delivered, the winches and the par.
pub fn tally(tab: BrowserTab) -> Text { tab.texts(css(".tally dd")).join(" ") }

// The length on each bridge's label.
pub fn lengths(tab: BrowserTab) -> Text { tab.texts(css(".label .length")).join(" ") }

pub fn position_of(tab: BrowserTab, place: Str) -> Text? {
  tab.attribute("Walk to the {place}", "transform")
}

pub fn carrier_position(tab: BrowserTab) -> Text? { tab.attribute(css(".carrier"), "transform") }
