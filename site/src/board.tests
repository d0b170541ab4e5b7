import test_tabs { BrowserTab, css }
import ./helpers { move_rope, open_round, status }

with test_tabs

// Clicks whatever is uppermost at the middle of a target, as a mouse does.
fn click_over(tab: BrowserTab, target: Str) {
  (box, stage) = (tab.bounding_box(target), tab.bounding_box(css(".stage")))
  tab.point_at(css(".stage"), box.x + box.width / 2.0 - stage.x, box.y + box.height / 2.0 - stage.y)
  tab.pointer_down()
  tab.pointer_up()
}

test "a click on a letter chooses its island, though a bridge sags behind it" {
  set_time_limit(2m)
  tab = open_round(17)
  move_rope(tab, "B", "A")
  click_over(tab, css(`.scenery[transform="translate(-116.0 330.0)"] .letter`))
  expect status(tab).starts_with("She can't get to the Lighthouse.")
}
