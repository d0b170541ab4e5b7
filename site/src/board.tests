import test_tabs { BoundingBox, BrowserTab, css, wait }
import ./forecast { Forecast }
import ./grid { Cell }
import ./helpers {
  bookmark_at, carrier_position, follow_link, link_notice, move_rope, open_link, open_round,
  open_with, position_of, status, tally, walk_to,
}
import ./journal { Journal }
import ./levels { Level, levels }
import ./playback { on_the_way_to_par, sagging }
import ./round { Round }
import ./words

with test_tabs

const windows = [(1280, 800), (360, 640), (740, 360)]

fn middle_of(box: BoundingBox) -> BoundingBox {
  BoundingBox { x: box.x + box.width / 2.0, y: box.y + box.height / 2.0, width: 1.0, height: 1.0 }
}

// Clicks whatever is uppermost at the middle of a target, as a mouse does.
fn click_over(tab: BrowserTab, target: Str) {
  (middle, stage) = (middle_of(tab.bounding_box(target)), tab.bounding_box(css(".stage")))
  tab.point_at(css(".stage"), middle.x - stage.x, middle.y - stage.y)
  tab.pointer_down()
  tab.pointer_up()
}

test "a click on a letter chooses its island, though a bridge sags behind it" {
  set_time_limit(2m)
  tab = open_round(17)
  move_rope(tab, "B", "A")
  click_over(tab, css(`.scenery[transform="translate(-116.0 330.0)"] .letter`))
  expect status(tab).starts_with("She can't get to the Lighthouse.")
}

fn is_clear_of_badges(tab: BrowserTab, target: Str) -> Bool {
  box = tab.bounding_box(target)
  not tab.bounding_boxes(css(".bridge-badge")).any(badge => badge.overlaps(box))
}

test "a very slack bridge's badge leaves the letter beside it whole, and its click alone" {
  set_time_limit(2m)
  tab = open_round(17)
  tab.set_frame_rate(5)
  for _ in 0..3 { move_rope(tab, "B", "A") }
  expect status(tab) == "The way to the Lighthouse is open. Choose it to deliver its letter."
  letter = css(`.scenery[transform="translate(-116.0 330.0)"] .letter`)
  was_clear = is_clear_of_badges(tab, letter)
  click_over(tab, letter)
  wait(2s)
  expect tally(tab) == "1/4 3 7" and tab.count(css(".held")) == 0
  expect carrier_position(tab) == "translate(-116.0 345.0)"
  expect was_clear and tab.texts(css(".bridge-badge.rope-0 .length")) == ["6"]
}

test "on a phone, no badge covers the names in the middle of the last round" {
  set_time_limit(2m)
  tab = open_round(20)
  tab.resize(360, 640)
  expect is_clear_of_badges(tab, css(".name", text: each("Post Office", "Observatory")))
}

test "on a phone that's on its side, the names are large enough to read" {
  set_time_limit(2m)
  tab = open_round(13)
  tab.resize(740, 360)
  names = tab.bounding_boxes(css(".scenery .name"))
  expect names.size == 6 and names.all(name => name.height >= 12.0) and are_apart(names)
}

test "a click on a letter or a name chooses its island, whichever bridge sags" {
  set_time_limit(3m)
  level = levels[each(12, 17) - 1]
  bridge: Size = each(0..3)
  (width, height) = windows[each(0..windows.size)]
  journal = sagging(level, bridge)
  tab = open_with(bookmark: bookmark_at(level.id, journal.moves))
  tab.set_frame_rate(2)
  tab.resize(width, height)
  for place in journal.round.places {
    spot = position_of(tab, place.title) else panic("it isn't drawn")
    for part in [".letter", ".name"] {
      target = css(".scenery[transform='{spot}'] {part}")
      if tab.count(target) == 0 { continue }
      click_over(tab, target)
      wait(2s)
      summary = tab.attribute("Walk to the {place.title}", "aria-description") else ""
      expect summary.ends_with("the carrier is here")
        or status(tab).starts_with("She can't get to the {place.title}.")
      expect tab.count(css(".held")) == 0
    }
  }
}

// The page cuts straight to it, as if another tab had played those moves.
fn show(tab: BrowserTab, level: Level, journal: Journal) {
  tab.store(:local, "winch-bookmark", bookmark_at(level.id, journal.moves))
  expect tally(tab).ends_with(" {journal.round.winches} {level.par}")
}

fn are_apart(boxes: [BoundingBox]) -> Bool {
  boxes.all(box => boxes.count(other => other.overlaps(box)) == 1)
}

// A letter's box is as high as a line of its type, and one of 14 pixels has a capital of about 9.
fn expect_initials_to_be_readable(tab: BrowserTab, count: Size) {
  initials = tab.bounding_boxes(css(".bridge-badge .initial"))
  expect initials.size == count and initials.all(initial => initial.height.round() >= 14.0)
}

const whole_grid = "/?chart=w..p..c/......./..m.s../......./g.....b/......./l..o..t&bridges=pw3,pc3,cb4,bt2,to3,ol4,lg9"

test "in a round that spans the whole grid, each badge can be read, and covers nothing" {
  set_time_limit(3m)
  tab = open_link(whole_grid)
  expect tally(tab) == "0/6 0 1"
  for (width, height) in windows[..] + [(320, 568), (667, 375), (700, 600), (800, 1280)] {
    tab.resize(width, height)
    wait(1s)
    expect_initials_to_be_readable(tab, 7)
    badges = tab.bounding_boxes(css(".bridge-badge"))
    expect are_apart(badges)
    for sign in tab.bounding_boxes(css(".letter, .scenery .name")) {
      expect not badges.any(badge => badge.overlaps(sign))
    }
  }
}

test "a badge's letter is still 9 pixels high when a long title and a notice squeeze the picture" {
  set_time_limit(2m)
  tab = open_link("{whole_grid}&title={"W".repeat(24)}")
  follow_link(tab, "/?chart=p")
  tab.resize(360, 640)
  expect link_notice(tab) == "This link is damaged."
  initials = tab.bounding_boxes(css(".bridge-badge .initial"))
  expect initials.size == 7 and initials.all(initial => initial.height >= 9.0)
}

test "names can be read, and no badge, letter or name runs into another, on each way to par" {
  set_time_limit(3m)
  level = levels[each(0..levels.size)]
  positions = on_the_way_to_par(level)
  tab = open_with(bookmark: bookmark_at(level.id, []))
  for (width, height) in windows {
    tab.resize(width, height)
    for journal in positions {
      show(tab, level, journal)
      round = journal.round
      boxes = tab.bounding_boxes(css(".bridge-badge, .letter, .scenery .name"))
      expect boxes.size == round.sky.bridges.size + round.waiting.size + round.places.size
      expect are_apart(boxes)
      expect_initials_to_be_readable(tab, round.sky.bridges.size)

      // A name that's hemmed in may be small. signage.tests checks that it had no room to grow.
      (stage, names) = (tab.bounding_box(css(".stage")), tab.bounding_boxes(css(".scenery .name")))
      expect names.count(name => name.height < 9.0) <= 2
      expect names.all(name => stage.x <= name.x <= stage.x + stage.width - name.width)
    }
  }
}

// Whether the red cross is in the window, and clear of the cards and of all that's drawn after it.
fn is_cross_whole(tab: BrowserTab) -> Bool {
  (cross, window) = (tab.bounding_box(css(".trouble")), tab.bounding_box(css(".game")))
  covers = tab.bounding_boxes(css(".paper, .board :is(.trouble, :has(.trouble)) ~ *"))
  not covers.any(cover => cover.overlaps(cross))
    and 0.0 <= cross.x <= window.width - cross.width
    and 0.0 <= cross.y <= window.height - cross.height
}

test "the red cross can be seen where one bridge would hit the middle of another" {
  set_time_limit(2m)
  tab = open_round(13)
  tab.set_frame_rate(5)
  walk_to(tab, "Bakery")
  move_rope(tab, "B", "A")
  expect status(tab) == "Refused: bridge A would hit bridge C."
  expect is_cross_whole(tab) and is_clear_of_badges(tab, css(".trouble"))
}

// For each square where a winch from her island would go wrong, the keys that try one.
fn ways_to_go_wrong(round: Round) -> Map<Cell, List<Text>> {
  var ways = Map<Cell, List<Text>>()
  for shorten in 0..round.sky.bridges.size {
    for lengthen in 0..round.sky.bridges.size {
      cell = Forecast.of(round, shorten, lengthen)?.trouble(round) else continue
      ways[cell] = [shorten, lengthen].map(bridge => words.letter_of(bridge).lower_ascii())
    }
  }

  ways
}

test "whatever is refused on the way to par, its cross is whole, and hides no badge" {
  set_time_limit(3m)
  number = each(6..=levels.size)
  level = levels[number - 1]
  tab = open_with(bookmark: bookmark_at(level.id, []))
  (width, height) = windows[number % windows.size]
  tab.resize(width, height)
  for journal in on_the_way_to_par(level) {
    show(tab, level, journal)
    for _, keys in ways_to_go_wrong(journal.round) {
      for key in keys { tab.press(key) }
      expect is_cross_whole(tab)

      // A crowded badge may touch it. signage.tests checks that such a one had no other room.
      cross = tab.bounding_box(css(".trouble"))
      expect not tab.bounding_boxes(css(".bridge-badge circle"))
        .any(it => middle_of(it).overlaps(cross))
      tab.press("escape")
    }
  }
}
