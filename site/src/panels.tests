import test_tabs { BrowserTab, css, wait }
import ./helpers { bookmark_at, open_round, open_with }
import ./levels { levels }
import ./playback { sagging }

with test_tabs

// Each bridge's length, on its badge or in the rope bar, or "?" unless it's in the window, clear of
// the bridges' letters, and in type of 11 pixels, whose digits are 6.1 wide and 12 high.
fn legible_lengths(tab: BrowserTab) -> Text {
  (window, covers) = (tab.bounding_box(css(".game")), tab.bounding_boxes(css(".piece b")))
  List
    .filled_by(covers.size, bridge => {
      target = css(".rope-{bridge} .length")
      numbers = tab.texts(target)
      for i, box in tab.bounding_boxes(target) {
        is_large = box.height >= 12.0 and box.width >= 6.1 * F64(numbers[i].size)
        is_in_view = box.x + box.width <= window.width and box.y + box.height <= window.height
        if is_large and is_in_view and not covers.any(it => it.overlaps(box)) { return numbers[i] }
      }

      "?"
    })
    .join(" ")
}

// The rope bar's note for each bridge, or "?" unless it's in the window, under its own letter,
// clear of the other words, and in type of 11 pixels, which makes "slack" 25 wide and 12 high.
pub fn legible_slack(tab: BrowserTab) -> List<Text> {
  (window, letters) = (tab.bounding_box(css(".game")), tab.bounding_boxes(css(".piece b")))
  covers = tab.bounding_boxes(css(".piece :is(b, .length, .slack), .tools"))
  List.filled_by(letters.size, bridge => {
    target = css(".piece.rope-{bridge} .slack")
    note = tab.texts(target).first() else return ""
    (box, letter) = (tab.bounding_box(target), letters[bridge])
    is_large = box.height >= 12.0 and box.width >= 25.0
    is_in_view = box.x + box.width <= window.width and box.y + box.height <= window.height
    is_under = box.x < letter.x + letter.width / 2.0 < box.x + box.width
    is_clear = covers.count(it => it.overlaps(box)) == 1
    if is_large and is_in_view and is_under and is_clear { note } else { "?" }
  })
}

test "on a phone, each bridge's slack can be read, and the picture has no tiny notes" {
  set_time_limit(2m)
  tab = open_round(20)
  expect tab.texts(css(".bridge-badge .slack")) == ["1 slack", "1 slack"]
  for (width, height) in [(360, 640), (740, 360)] {
    tab.resize(width, height)
    expect legible_slack(tab) == ["", "", "", "1 slack", "", "1 slack", ""]
    expect tab.texts(css(".bridge-badge .slack")).is_empty()
  }
}

test "on a phone, every bridge's length can be read" {
  set_time_limit(2m)
  (width, height, number, lengths) =
    each((360, 640, 20, "1 2 1 4 1 2 2"), (740, 360, 13, "1 2 2 3 3 3"))
  tab = open_round(number)
  tab.resize(width, height)
  expect legible_lengths(tab) == lengths
}

test "in any window, each length and its slack can be read, however much of the rope one bridge has" {
  set_time_limit(2m)
  level = levels[each(1, 17, 20) - 1]
  journal = sagging(level, each(0, 1))
  tab = open_with(bookmark: bookmark_at(level.id, journal.moves))
  for (width, height) in [
    (320, 568), (360, 640), (740, 360), (660, 540), (768, 1024), (1280, 800),
  ] {
    tab.resize(width, height)
    expect legible_lengths(tab) == journal.round.sky.bridges.map(it => "{it.length}").join(" ")
    for bridge, note in legible_slack(tab) {
      slack = journal.round.sky.slack(bridge)
      expect note == if slack == 0 { "" } else { "{slack} slack" }
    }
  }
}

// In a page that scrolls, advice of another length would move the bar from under the pointer.
test "the rope bar stays still while a bridge is held, whichever other one is pointed at" {
  set_time_limit(2m)
  (width, height) = each((240, 427), (360, 330), (600, 240))
  tab = open_round(20)
  tab.resize(width, height)
  for held in ["A", "B", "D"] {
    tab.click("Bridge {held}")
    wait(2s)
    place = rope_bar_top(tab)
    for other in ["A", "B", "C", "D", "E", "F", "G"] {
      tab.hover("Bridge {other}")
      expect rope_bar_top(tab) == place
    }

    tab.click("Let go")
  }
}

fn rope_bar_top(tab: BrowserTab) -> F64 {
  tab.bounding_box(css(".rope")).y - tab.bounding_box(css(".game")).y
}
