import test_tabs { css, open_tab }

with test_tabs

test "the first round is drawn as its chart has it" {
  tab = open_tab("/")
  expect tab.texts(css(".scenery .name")) == ["Grove", "Post Office", "Cottage"]
  expect tab.texts(css(".label .length")) == ["2", "3"]
  expect tab.texts(css(".label.rope-1 .slack")) == ["1 slack"]
  expect tab.count(css(".deck.walkable")) == 1 and tab.count(css(".rope-0 .walkable")) == 1
  expect tab.count(css(".letter")) == 1
}
