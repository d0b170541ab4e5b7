import test_tabs { css, open_tab }
import ./helpers { open_round }

with test_tabs

test "the first round is drawn as its chart has it" {
  tab = open_tab("/")
  expect tab.texts(css(".scenery .name")) == ["Grove", "Post Office", "Cottage"]
  expect tab.texts(css(".label .length")) == ["2", "3"]
  expect tab.texts(css(".label.rope-1 .slack")) == ["1 slack"]
  expect tab.count(css(".deck.walkable")) == 1 and tab.count(css(".rope-0 .walkable")) == 1
  expect tab.count(css(".letter")) == 1
}

test "the page fits a phone either way up, and leaves room for the islands" {
  set_time_limit(2m)
  (width, height) = each((360, 640), (740, 360))
  tab = open_round(each(19, 20))
  tab.resize(width, height)
  for part in [css("hgroup"), css(".tally"), css(".tools"), css(".piece.rope-5"), "Help"] {
    box = tab.bounding_box(part)
    expect box.x >= 0.0 and box.x + box.width <= F64(width) and box.y + box.height <= F64(height)
  }

  expect not tab.overflows_horizontally(css("hgroup"))
    and not tab.overflows_horizontally(css(".rope"))
  expect tab.bounding_box(css(".stage")).height > 300.0
}
