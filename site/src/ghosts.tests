import test_tabs { css, wait }
import ./helpers { lengths, move_rope, open_round, position_of, status }

with test_tabs

test "pointing at a second bridge shows where the islands would go, and they then go there" {
  tab = open_round(5)
  tab.click("Bridge A")
  wait(1s)
  expect tab.count(css(".arrow")) == 1 and tab.count(css(".ghost-island")) == 0
  expect tab.count(css(`[transform="translate(232.0 264.0) rotate(150.4)"] > .arrow`)) == 1
  tab.hover("Bridge B")
  expect status(tab) == "From A to B: hauls the Cottage, and tows the Lighthouse."
  expect tab.count(css(".ghost-island")) == 2 and tab.count(css(".trouble")) == 0
  expect tab.count(css(`.ghost-island[transform="translate(580.0 462.0)"]`)) == 1
  expect lengths(tab) == "3 3 3"
  outline = tab.attribute(css(".ghost-bridge.rope-2"), "d")

  tab.click("Bridge B")
  wait(1s)
  expect position_of(tab, "Lighthouse") == "translate(580.0 462.0)"
  expect tab.count(css(".ghost-island")) == 0
  expect outline is not none and outline == tab.attribute(css(".rope-2 .halo"), "d")
}

test "taking up slack is forecast to move nothing" {
  tab = open_round(1)
  tab.click("Bridge B")
  expect tab.count(css(".arrow")) == 0
  tab.focus("Bridge A")
  expect status(tab) == "From B to A: takes up slack, and moves nothing."
}

test "the bridges that can't take the rope are marked" {
  tab = open_round(6)
  tab.click("Bridge C")
  expect tab.texts(css(".piece.barred b")) == ["A", "B"]
  expect status(tab)
    == "C can't be winched in from the Post Office. Choose another bridge to see why, or let go."
  tab.click("Let go")
  tab.click("Bridge A")
  expect tab.count(css(".barred")) == 0
}

test "a refusal stays marked after the pointer has left, as a finger does" {
  tab = open_round(6)
  move_rope(tab, "C", "B")
  tab.hover(css("h1"))
  expect tab.attribute(css(".trouble"), "transform") == position_of(tab, "Observatory")
  tab.click("Let go")
  expect tab.count(css(".trouble")) == 0
}
