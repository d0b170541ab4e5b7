import random
import test_tabs { BrowserTab, css, open_blank_tab, open_tab, wait }
import ./helpers { choose_each, follow_link, open_link, open_round, open_workshop, tally }

with test_tabs

test "the first round is drawn as its chart has it" {
  tab = open_tab("/")
  expect tab.texts(css(".scenery .name")) == ["Grove", "Post Office", "Cottage"]
  expect tab.texts(css(".bridge-badge .length")) == ["2", "3"]
  expect tab.texts(css(".bridge-badge.rope-1 .slack")) == ["1 slack"]
  expect tab.count(css(".deck.walkable")) == 1 and tab.count(css(".rope-0 .walkable")) == 1
  expect tab.count(css(".letter")) == 1
}

test "anchors, rocks and corners are drawn on their own squares" {
  tab = open_round(6)
  expect tab.count(css(".anchor")) == 1
  expect tab.count(css(`[transform="translate(696.0 396.0)"] > .anchor`)) == 1
  expect tab.count(css(`[transform="translate(116.0 198.0)"] > .rock`)) == 1
  expect tab.count(css(".walkable")) == 2 and tab.count(css(".rope-2 .walkable")) == 0
  expect tab.attribute(css(".rope-2 .corner"), "transform") == "translate(116.0 330.0)"
  expect tab.attribute("Walk to the Observatory", "aria-description")
    == "Column 7, row 1, anchored, waiting for a letter"
}

test "the page fits a phone either way up, and leaves room for the islands" {
  set_time_limit(2m)
  (width, height) = each((360, 640), (740, 360))
  tab = open_round(each(19, 20))
  tab.resize(width, height)
  for part in [css("hgroup"), css(".tally"), css(".tools"), css(".piece.rope-5"), "Help"] {
    box = tab.bounding_box(part)
    expect box.x >= 0.0 and box.x + box.width <= F64(width) and box.y + box.height <= F64(height)
  }

  expect not tab.overflows_horizontally(css("hgroup"))
    and not tab.overflows_horizontally(css(".rope"))
  expect tab.bounding_box(css(".stage")).height > 300.0
}

const small_windows = [(360, 330), (412, 380), (427, 240), (360, 361), (500, 480), (240, 240)]

// Whether it has 180 by 180 pixels of the window's width that no card is on.
fn has_room(tab: BrowserTab, picture: Str, width: Int) -> Bool {
  space = tab.bounding_box(css(picture))
  space.width >= 180.0
    and space.height >= 180.0
    and 0.0 <= space.x <= F64(width) - space.width
    and not tab.bounding_boxes(css(".paper")).any(card => card.overlaps(space))
}

test "in a small window, the picture and the grid have room" {
  set_time_limit(2m)
  tab = open_round(each(1, 20))
  for picture in [".board", ".workbench"] {
    if picture == ".workbench" { open_workshop(tab) }
    for (width, height) in small_windows {
      tab.resize(width, height)
      expect has_room(tab, picture, width)
    }
  }
}

// The cards take the most room in these.
type Crowd = last_round | long_title_and_notice | workshop

fn Crowd.open(self) -> BrowserTab {
  if self is :last_round { return open_round(20) }
  tab = open_link("/?chart=p.c/.../..w&bridges=pc2,cw9&title={"W".repeat(24)}")
  follow_link(tab, "/?chart=p")
  if self is :workshop { open_workshop(tab) }
  tab
}

test "in any window of 240 by 240 or more, the picture has room, and each card can be scrolled to" {
  set_time_limit(3m)
  crowd = each(Crowd.last_round, Crowd.long_title_and_notice, Crowd.workshop)
  tab = crowd.open()
  var rng = random.new(1)
  for _ in 0..100 {
    (width, height) = (240 + rng.below(700), 240 + rng.below(420))
    tab.resize(width, height)
    expect has_room(tab, if crowd is :workshop { ".workbench" } else { ".board" }, width)
    page = tab.bounding_box(css(".game"))
    for card in tab.bounding_boxes(css(".paper")) {
      expect page.y <= card.y <= page.y + page.height - card.height
    }
  }
}

test "a large window doesn't scroll, and nor does a phone either way up" {
  set_time_limit(2m)
  tab = each(Crowd.last_round, Crowd.long_title_and_notice, Crowd.workshop).open()
  for (width, height) in [(1280, 800), (360, 640), (740, 360)] {
    tab.resize(width, height)
    expect tab.bounding_box(css("body")).height == F64(height)
  }
}

// A finger drags the page up from the bottom of the window, wherever the page has got to.
fn swipe_up(tab: BrowserTab, width: Int, height: Int) {
  (x, top) = (F64(width) / 2.0, -tab.bounding_box(css(".game")).y)
  tab.finger_down(css(".game"), x, top + F64(height) - 20.0)
  tab.finger_move(css(".game"), x, top + 20.0)
  tab.finger_up()
}

test "in a small window, a finger can finish a round, and scroll to the tools" {
  set_time_limit(3m)
  (width, height) = small_windows[each(0..small_windows.size)]
  tab = open_blank_tab()
  tab.add_touch_screen()
  tab.resize(width, height)
  tab.set_frame_rate(5)
  tab.visit("/")
  for tools in [".tools", ".chores"] {
    for _ in 0..3 { swipe_up(tab, width, height) }
    box = tab.bounding_box(css(tools))
    expect 0.0 <= box.y <= F64(height) - box.height
    targets: List<Text> = if tools == ".tools" { ["Rounds", "Make a round"] } else { ["Leave"] }
    choose_each(tab, targets, by: :touch)
  }

  for target in ["Bridge B", "Bridge A", "Walk to the Cottage", "Walk to the Post Office"] {
    wait(2s)
    tab.tap(target)
  }

  wait(2s)
  expect tally(tab) == "1/1 1 1" and tab.texts(css(".finish h2")) == ["Gold stamp"]
}

// The rope that's drawn in the picture, in the bar, and in the total.
fn rope_shown(tab: BrowserTab) -> (Int, Int, Int?) {
  in_picture = tab.texts(css(".bridge-badge .length")).sum(length => length.to_int() else 0)
  (in_picture, tab.count(css(".piece i")), tab.texts(css(".total b")).join("").to_int())
}

test "whatever is pressed, the page keeps going and shows the same amount of rope everywhere" {
  set_time_limit(2m)
  tab = open_round(each(1, 13))
  tab.set_frame_rate(5)
  tab.run_random_steps(60)
  wait(10s)
  (in_picture, in_bar, total) = rope_shown(tab)
  expect in_picture == in_bar and total == in_bar
}

test "the rope that's shown stays the same through any keys, however fast they come" {
  set_time_limit(2m)
  keys = ["a", "b", "c", "d", "e", "f", "up", "down", "left", "right", "z", "y", "h", "escape"]
  tab = open_round(13)
  tab.set_frame_rate(5)
  var rng = random.new(each(0..6))
  for _ in 0..60 {
    tab.press(keys[rng.below(keys.size)])
    expect rope_shown(tab) == (14, 14, some(14))
  }
}
