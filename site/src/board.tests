import test_tabs { BoundingBox, BrowserTab, css, wait }
import ./helpers { carrier_position, move_rope, open_at, open_round, position_of, status, tally }
import ./journal { Journal }
import ./levels { Level, levels }

with test_tabs

fn middle_of(tab: BrowserTab, target: Str) -> BoundingBox {
  box = tab.bounding_box(target)
  BoundingBox { x: box.x + box.width / 2.0, y: box.y + box.height / 2.0, width: 1.0, height: 1.0 }
}

// Clicks whatever is uppermost at the middle of a target, as a mouse does.
fn click_over(tab: BrowserTab, target: Str) {
  (middle, stage) = (middle_of(tab, target), tab.bounding_box(css(".stage")))
  tab.point_at(css(".stage"), middle.x - stage.x, middle.y - stage.y)
  tab.pointer_down()
  tab.pointer_up()
}

// Labels are drawn over all the scenery, and a click on one is meant for its bridge.
fn is_under_label(tab: BrowserTab, target: Str) -> Bool {
  middle = middle_of(tab, target)
  tab.bounding_boxes(css(".label .card")).any(card => card.overlaps(middle))
}

test "a click on a letter chooses its island, though a bridge sags behind it" {
  set_time_limit(2m)
  tab = open_round(17)
  move_rope(tab, "B", "A")
  click_over(tab, css(`.scenery[transform="translate(-116.0 330.0)"] .letter`))
  expect status(tab).starts_with("She can't get to the Lighthouse.")
}

fn is_clear_of_badges(tab: BrowserTab, target: Str) -> Bool {
  box = tab.bounding_box(target)
  not tab.bounding_boxes(css(".label")).any(badge => badge.overlaps(box))
}

test "a very slack bridge's badge leaves the letter beside it whole, and its click alone" {
  set_time_limit(2m)
  tab = open_round(17)
  tab.set_frame_rate(5)
  for _ in 0..3 { move_rope(tab, "B", "A") }
  expect status(tab) == "The way to the Lighthouse is open. Choose it to deliver its letter."
  letter = css(`.scenery[transform="translate(-116.0 330.0)"] .letter`)
  was_clear = is_clear_of_badges(tab, letter)
  click_over(tab, letter)
  wait(2s)
  expect tally(tab) == "1/4 3 7" and tab.count(css(".held")) == 0
  expect carrier_position(tab) == "translate(-116.0 345.0)"
  expect was_clear and tab.texts(css(".label.rope-0 .length")) == ["6"]
}

test "on a phone, no badge covers the names in the middle of the last round" {
  set_time_limit(2m)
  tab = open_round(20)
  tab.resize(360, 640)
  expect is_clear_of_badges(tab, css(".name", text: each("Post Office", "Observatory")))
}

// Gives a bridge as much rope as the Post Office can winch in, so that it hangs as low as it will.
fn sagging(level: Level, bridge: Size) -> Journal {
  var journal = Journal(level.start())
  for _ in 0..3 {
    for shorten in 0..journal.round.sky.bridges.size { _ = journal.make(:winch(shorten, bridge)) }
  }

  journal
}

test "a click on a letter or a name chooses its island, whichever bridge sags" {
  set_time_limit(3m)
  level = levels[each(12, 17) - 1]
  bridge: Size = each(0..3)
  journal = sagging(level, bridge)
  tab = open_at(level.id, journal.moves)
  tab.set_frame_rate(5)
  for place in journal.round.places {
    spot = position_of(tab, place.title) else panic("it isn't drawn")
    for part in [".letter", ".name"] {
      target = css(".scenery[transform='{spot}'] {part}")
      if tab.count(target) == 0 or is_under_label(tab, target) { continue }
      click_over(tab, target)
      wait(2s)
      summary = tab.attribute("Walk to the {place.title}", "aria-description") else ""
      expect summary.ends_with("the carrier is here")
        or status(tab).starts_with("She can't get to the {place.title}.")
      expect tab.count(css(".held")) == 0
    }
  }
}
