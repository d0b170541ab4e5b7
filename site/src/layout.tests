// Whether the cards and the picture fit the window. board.tests has what goes where inside the
// picture, and test/cards.mjs has larger fonts.
import json
import random
import test_tabs { BrowserTab, css, open_blank_tab, wait }
import time { Date }
import ./bookmark { Bookmark }
import ./daily
import ./helpers {
  bookmark_at, choose_each, copied_link, follow_link, heading, home_run, home_run_steps, is_playing,
  march, open_link, open_round, open_with, open_workshop, other_days, square, status, tally,
  tea_and_cake, verdict_in,
}
import ./journal { Journal }
import ./levels { levels }
import ./made { Made, Shelf }
import ./playback { random_move, sagging }
import ./sketch { Sketch }

with test_tabs

// The picture's room.

test "the last round's picture gets all the room that the cards leave" {
  set_time_limit(2m)
  tab = open_round(20)
  for (width, height, across, down) in [
    (1280, 800, 1258.0, 596.0), (360, 640, 344.0, 367.0), (740, 360, 359.0, 344.0),
    (360, 330, 344.0, 180.0), (240, 427, 224.0, 180.0),
  ] {
    tab.resize(width, height)
    space = tab.bounding_box(css(".stage"))
    expect (space.width - across).abs() <= 1.0 and (space.height - down).abs() <= 1.0
  }
}

// The badges are sized by this. If it fails, bring the cards' sizes in layout.stet up to date.
test "the room that's worked out for the picture is what the cards leave it" {
  set_time_limit(2m)
  tab = open_round(20)
  for (width, height, arrangement, leeway) in [
    (1280, 800, Arrangement.wide, 1.0), (900, 700, Arrangement.wide, 1.0),
    (640, 800, Arrangement.stacked, 1.0), (360, 640, Arrangement.stacked, 1.0),
    (560, 500, Arrangement.stacked, 1.0), (320, 700, Arrangement.narrow, 6.0),
    (279, 800, Arrangement.narrowest, 6.0), (561, 500, Arrangement.beside, 1.0),
    (1000, 520, Arrangement.beside, 1.0),
  ] {
    tab.resize(width, height)
    screen = Screen { width, height }
    (space, (across, down)) = (tab.bounding_box(css(".stage")), screen.stage())
    expect screen.arrangement() == arrangement
    expect (space.width - across).abs() <= 1.0 and (space.height - down).abs() <= leeway
  }
}

test "the page fits a phone either way up, and leaves room for the islands" {
  set_time_limit(2m)
  (width, height) = each((360, 640), (740, 360))
  tab = open_round(each(19, 20))
  tab.resize(width, height)
  for part in [css("hgroup"), css(".tally"), css(".tools"), css(".piece.rope-5"), "Help"] {
    box = tab.bounding_box(part)
    expect box.x >= 0.0 and box.x + box.width <= F64(width) and box.y + box.height <= F64(height)
  }

  expect not tab.overflows_horizontally(css("hgroup"))
    and not tab.overflows_horizontally(css(".rope"))
  expect tab.bounding_box(css(".stage")).height > 300.0
}

const small_windows = [(360, 330), (412, 380), (427, 240), (360, 361), (500, 480), (240, 240)]

// Whether it has 180 by 180 pixels of the window's width that no card is on.
fn has_room(tab: BrowserTab, picture: Str, width: Int) -> Bool {
  space = tab.bounding_box(css(picture))
  space.width >= 180.0
    and space.height >= 180.0
    and 0.0 <= space.x <= F64(width) - space.width
    and not tab.bounding_boxes(css(".paper")).any(card => card.overlaps(space))
}

test "in a small window, the picture and the grid have room" {
  set_time_limit(2m)
  tab = open_round(each(1, 20))
  for picture in [".board", ".workbench"] {
    if picture == ".workbench" { open_workshop(tab) }
    for (width, height) in small_windows {
      tab.resize(width, height)
      expect has_room(tab, picture, width)
    }
  }
}

// The cards take the most room in these.
type Crowd = last_round | long_title_and_notice | workshop

fn Crowd.open(self) -> BrowserTab {
  if self is :last_round { return open_round(20) }
  tab = open_link("/?chart=p.c/.../..w&bridges=pc2,cw9&title={"W".repeat(24)}")
  follow_link(tab, "/?chart=p")
  if self is :workshop { open_workshop(tab) }
  tab
}

test "in any window of 240 by 240 or more, the picture has room, and each card can be scrolled to" {
  set_time_limit(3m)
  crowd = each(Crowd.last_round, Crowd.long_title_and_notice, Crowd.workshop)
  tab = crowd.open()
  var rng = random.new(1)
  for _ in 0..100 {
    (width, height) = (240 + rng.below(700), 240 + rng.below(420))
    tab.resize(width, height)
    expect has_room(tab, if crowd is :workshop { ".workbench" } else { ".board" }, width)
    page = tab.bounding_box(css(".game"))
    for card in tab.bounding_boxes(css(".paper")) {
      expect page.y <= card.y <= page.y + page.height - card.height
    }
  }
}

test "a large window doesn't scroll, and nor does a phone either way up" {
  set_time_limit(2m)
  tab = each(Crowd.last_round, Crowd.long_title_and_notice, Crowd.workshop).open()
  for (width, height) in [(1280, 800), (360, 640), (740, 360)] {
    tab.resize(width, height)
    expect tab.bounding_box(css("body")).height == F64(height)
  }
}

// A finger drags the page up from the bottom of the window, wherever the page has got to.
fn swipe_up(tab: BrowserTab, width: Int, height: Int) {
  (x, top) = (F64(width) / 2.0, -tab.bounding_box(css(".game")).y)
  tab.finger_down(css(".game"), x, top + F64(height) - 20.0)
  tab.finger_move(css(".game"), x, top + 20.0)
  tab.finger_up()
}

test "in a small window, a finger can finish a round, and scroll to the tools" {
  set_time_limit(3m)
  (width, height) = small_windows[each(0..small_windows.size)]
  tab = open_blank_tab()
  tab.add_touch_screen()
  tab.resize(width, height)
  tab.set_frame_rate(5)
  tab.visit("/")
  for tools in [".tools", ".chores"] {
    for _ in 0..3 { swipe_up(tab, width, height) }
    box = tab.bounding_box(css(tools))
    expect 0.0 <= box.y <= F64(height) - box.height
    targets: List<Text> = if tools == ".tools" { ["Rounds", "Make a round"] } else { ["Leave"] }
    choose_each(tab, targets, by: :touch)
  }

  for target in ["Bridge B", "Bridge A", "Walk to the Cottage", "Walk to the Post Office"] {
    wait(2s)
    tab.tap(target)
  }

  wait(2s)
  expect tally(tab) == "1/1 1 1" and tab.texts(css(".finish h2")) == ["Gold stamp"]
}

// The rope bar and the heading.

// Each bridge's length, on its badge or in the rope bar, or "?" unless it's in the window, clear of
// the bridges' letters, and in type of 11 pixels, whose digits are 6.1 wide and 12 high.
fn legible_lengths(tab: BrowserTab) -> Text {
  (window, covers) = (tab.bounding_box(css(".game")), tab.bounding_boxes(css(".piece b")))
  List
    .filled_by(covers.size, bridge => {
      target = css(".rope-{bridge} .length")
      numbers = tab.texts(target)
      for i, box in tab.bounding_boxes(target) {
        is_large = box.height >= 12.0 and box.width >= 6.1 * F64(numbers[i].size)
        is_in_view = box.x + box.width <= window.width and box.y + box.height <= window.height
        if is_large and is_in_view and not covers.any(it => it.overlaps(box)) { return numbers[i] }
      }

      "?"
    })
    .join(" ")
}

// The rope bar's note for each bridge, or "?" unless it's in the window, under its own letter,
// clear of the other words, and in type of 11 pixels, which makes "slack" 25 wide and 12 high.
fn legible_slack(tab: BrowserTab) -> List<Text> {
  (window, letters) = (tab.bounding_box(css(".game")), tab.bounding_boxes(css(".piece b")))
  covers = tab.bounding_boxes(css(".piece :is(b, .length, .slack), .tools"))
  List.filled_by(letters.size, bridge => {
    target = css(".piece.rope-{bridge} .slack")
    note = tab.texts(target).first() else return ""
    (box, letter) = (tab.bounding_box(target), letters[bridge])
    is_large = box.height >= 12.0 and box.width >= 25.0
    is_in_view = box.x + box.width <= window.width and box.y + box.height <= window.height
    is_under = box.x < letter.x + letter.width / 2.0 < box.x + box.width
    is_clear = covers.count(it => it.overlaps(box)) == 1
    if is_large and is_in_view and is_under and is_clear { note } else { "?" }
  })
}

test "on a phone, each bridge's slack can be read, and the picture has no tiny notes" {
  set_time_limit(2m)
  tab = open_round(20)
  expect tab.texts(css(".bridge-badge .slack")) == ["1 slack", "1 slack"]
  for (width, height) in [(360, 640), (740, 360)] {
    tab.resize(width, height)
    expect legible_slack(tab) == ["", "", "", "1 slack", "", "1 slack", ""]
    expect tab.texts(css(".bridge-badge .slack")).is_empty()
  }
}

test "on a phone, every bridge's length can be read" {
  set_time_limit(2m)
  (width, height, number, lengths) =
    each((360, 640, 20, "1 2 1 4 1 2 2"), (740, 360, 13, "1 2 2 3 3 3"))
  tab = open_round(number)
  tab.resize(width, height)
  expect legible_lengths(tab) == lengths
}

test "in any window, each length and its slack can be read, however much of the rope one bridge has" {
  set_time_limit(2m)
  level = levels[each(1, 17, 20) - 1]
  journal = sagging(level, each(0, 1))
  tab = open_with(bookmark: bookmark_at(level.id, journal.moves))
  for (width, height) in [
    (320, 568), (360, 640), (740, 360), (660, 540), (768, 1024), (1280, 800),
  ] {
    tab.resize(width, height)
    expect legible_lengths(tab) == journal.round.sky.bridges.map(it => "{it.length}").join(" ")
    for bridge, note in legible_slack(tab) {
      slack = journal.round.sky.slack(bridge)
      expect note == if slack == 0 { "" } else { "{slack} slack" }
    }
  }
}

test "on a phone, a link's three slack bridges can each be read" {
  set_time_limit(2m)
  tab = open_link(tea_and_cake)
  for (width, height) in [(360, 640), (740, 360)] {
    tab.resize(width, height)
    expect legible_slack(tab) == ["1 slack", "1 slack", "1 slack", ""]
  }
}

test "the widest title and the longest bridges fit a phone" {
  set_time_limit(3m)
  chart = "chart=p..c..g/......./......./m..s..w/......./......./...b..l&bridges=pc4,cg9,cs3,ms9,sw3,wl3,sb3"
  tab = open_link("/?{chart}&title={"W".repeat(30)}")
  expect heading(tab) == "W".repeat(24)
  for (width, height) in [(320, 568), (360, 640), (740, 360), (900, 700)] {
    tab.resize(width, height)
    for part in ["html", ".game", "hgroup", ".coil", ".tools"] {
      expect not tab.overflows_horizontally(css(part))
    }

    expect not tab.bounding_box(css("hgroup")).overlaps(tab.bounding_box(css(".tally")))
    expect legible_slack(tab) == ["1 slack", "6 slack", "", "6 slack", "", "", ""]
  }
}

// In a page that scrolls, advice of another length would move the bar from under the pointer.
test "the rope bar stays still while a bridge is held, whichever other one is pointed at" {
  set_time_limit(2m)
  (width, height) = each((240, 427), (360, 330), (600, 240))
  tab = open_round(20)
  tab.resize(width, height)
  for held in ["A", "B", "D"] {
    tab.click("Bridge {held}")
    wait(2s)
    place = rope_bar_top(tab)
    for other in ["A", "B", "C", "D", "E", "F", "G"] {
      tab.hover("Bridge {other}")
      expect rope_bar_top(tab) == place
    }

    tab.click("Let go")
  }
}

fn rope_bar_top(tab: BrowserTab) -> F64 {
  tab.bounding_box(css(".rope")).y - tab.bounding_box(css(".game")).y
}

// The album.

test "with sixty days under way, every round can be reached and opened on a phone" {
  set_time_limit(5m)
  var bookmark = Bookmark {}, rng = random.new(0), dates = List<Date>()
  for back in 1..=60 {
    date = march(1).plus_days(-back) else panic("no such day")
    move = random_move(Journal(daily.level_for(date).start()), edit rng) else panic("it's stuck")
    bookmark.keep(daily.id_for(date), [move])
    dates.push(date)
  }

  tab = open_with(bookmark: json.encode(bookmark))
  tab.click("Rounds")
  tab.resize(360, 640)
  expect other_days(tab) == dates.map(date => "Go on with {date}")
  expect not tab.overflows_horizontally(css(".album"))
  for date in dates {
    tab.click("Go on with {date}")
    expect tab.is_enabled("Start over") and tally(tab).ends_with(" {daily.level_for(date).par}")
    tab.click("Rounds")
  }

  for i, level in levels {
    tab.click(level.title)
    expect is_playing(tab, "{i + 1}. {level.title}")
    tab.click("Rounds")
  }

  tab.click("Play today's round")
  expect status(tab).starts_with("This is the round for 2027-03-01.")
}

test "a hundred rounds are listed without a search, and the oldest can be opened on a phone" {
  set_time_limit(2m)
  var full = Shelf()
  for i in 0..100 {
    rocks = List.filled_by(7, bit => if (i >> bit) % 2 == 1 { "x" } else { "." }).join("")
    sketch = Sketch {
      chart: "p.c..../......./..w..../{rocks}",
      bridges: "pc2,cw3",
      title: "No. {i}",
    }

    full.add(Made { sketch, par: 100 + i })
  }

  tab = open_with(made: json.encode(full))
  tab.resize(360, 640)
  tab.click("Rounds")
  expect tab.count(css(".made .slot")) == 100 and not tab.overflows_horizontally(css(".album"))

  // No search would give these pars.
  expect tab.attribute("No. 99", "aria-description") == "Par 199"
  tab.click("No. 0")
  expect heading(tab) == "No. 0" and tally(tab) == "0/2 0 100"
}

// The workshop.

test "a round is made by touch on a phone either way up, with nothing out of view" {
  set_time_limit(3m)
  (width, height) = each((360, 640), (740, 360))
  tab = open_blank_tab()
  tab.add_touch_screen()
  tab.resize(width, height)
  tab.visit("/")
  choose_each(tab, ["Rounds", "Make a round"], by: :touch)
  first_square = tab.bounding_box(square(1, 1))
  for (targets, verdict) in home_run_steps {
    for target in targets {
      choose_each(tab, [target], by: :touch)
      expect tab.bounding_box(square(1, 1)) == first_square
    }

    expect verdict_in(tab) == verdict
    for box in tab.bounding_boxes(css(".workshop :is(button, input, .square)")) {
      expect box.width >= 32.0 and box.height >= 32.0
      expect 0.0 <= box.x <= F64(width) - box.width and 0.0 <= box.y <= F64(height) - box.height
    }
  }

  tab.type("Title", "Home Run")
  expect copied_link(tab) == home_run
}

fn expect_buttons_in_view(tab: BrowserTab) {
  expect tab.texts(css(".verdict button")) == ["Play it", "Copy link", "Update this round"]
  (card, window) = (tab.bounding_box(css(".workshop header")), tab.bounding_box(css(".game")))
  for box in tab.bounding_boxes(css(".verdict > *")) {
    expect card.x <= box.x <= card.x + card.width - box.width
    expect 0.0 <= box.y <= window.height - box.height
  }
}

test "on a phone either way up, the grid stays still as the verdict's buttons come and go" {
  set_time_limit(3m)
  (width, height) = each((360, 640), (740, 360))
  tab = open_blank_tab()
  tab.add_touch_screen()
  tab.resize(width, height)
  tab.set_frame_rate(5)
  follow_link(tab, home_run)
  choose_each(tab, ["Rounds", "Make a round"], by: :touch)
  grid = tab.bounding_box(css(".workbench"))
  for target in ["Copy this round", "Bridge B", "Longer"] {
    choose_each(tab, [target], by: :touch)
    expect tab.bounding_box(css(".workbench")) == grid
  }

  expect verdict_in(tab) == "Par 4" and tab.bounding_box(css(".workbench")) == grid
  expect_buttons_in_view(tab)
}

test "the buttons fit beside a par of two digits, even on a narrow phone" {
  set_time_limit(2m)
  tab = open_link("/?chart=p.c/.../..w&bridges=pc2,cw9")
  tab.resize(each(320, 360), 640)
  open_workshop(tab)
  card = tab.bounding_box(css(".workshop header"))
  tab.click("Copy this round")
  expect verdict_in(tab) == "Par 14" and tab.bounding_box(css(".workshop header")) == card
  expect_buttons_in_view(tab)
}
