import test_tabs { css, wait }
import ./helpers {
  carrier_position, lengths, open_round, position_of, status, tally, walk_to, move_rope,
}

with test_tabs

test "a winch moves one length of rope, and opens the way" {
  tab = open_round(1)
  expect tally(tab) == "0/1 0 1" and tab.texts(css(".total")) == ["5 rope"]
  tab.click("Bridge B")
  expect status(tab) == "Winching in B from the Post Office. Now choose a bridge to take the rope."
  tab.click("Bridge A")
  wait(2s)
  expect lengths(tab) == "3 2" and tab.texts(css(".total")) == ["5 rope"]
  expect tab.count(css(".piece.rope-0 i")) == 3 and tab.count(css(".piece.rope-0 .spare")) == 1
  expect tab.count(css(".piece.rope-1 i")) == 2 and tab.count(css(".piece.rope-1 .spare")) == 0
  expect status(tab) == "The way to the Cottage is open. Choose it to deliver its letter."

  walk_to(tab, "Cottage")
  expect tally(tab) == "1/1 1 1" and tab.count(css(".letter")) == 0
  expect carrier_position(tab) == "translate(464.0 279.0)"
  expect status(tab) == "Every letter is delivered. Choose the Post Office to walk home."
}

test "a bridge can be chosen in the picture too" {
  tab = open_round(1)
  tab.click(css(".bridge-badge.rope-1"))
  tab.click(css(".bridge-badge.rope-0"))
  wait(2s)
  expect lengths(tab) == "3 2"
}

test "she won't walk a slack bridge or a bent one" {
  tab = open_round(each(1, 3))
  before = carrier_position(tab)
  walk_to(tab, "Cottage")
  expect status(tab) == "She can't get to the Cottage. Only taut, straight bridges can be walked."
  expect carrier_position(tab) == before
}

test "a haul is drawn with the islands that it tows" {
  tab = open_round(5)
  move_rope(tab, "A", "B")
  expect position_of(tab, "Cottage") == "translate(232.0 264.0)"
  expect position_of(tab, "Lighthouse") == "translate(580.0 462.0)"
  expect position_of(tab, "Post Office") == "translate(0.0 0.0)"
  expect position_of(tab, "Windmill") == "translate(0.0 132.0)"
  expect carrier_position(tab) == "translate(232.0 279.0)"
  expect lengths(tab) == "2 4 3"
}

test "a refused winch changes nothing, and another bridge can still take the rope" {
  tab = open_round(6)
  move_rope(tab, "C", "B")
  expect status(tab) == "Refused: it would tow the Observatory, which is anchored."
  expect lengths(tab) == "3 3 3" and tally(tab) == "0/3 0 3"
  expect tab.attribute("Bridge C", "aria-pressed") == "true"
}

test "choosing a bridge twice, or Let go, takes it off the winch" {
  tab = open_round(1)
  tab.click("Bridge B")
  tab.click(each("Bridge B", "Let go"))
  expect tab.attribute("Bridge B", "aria-pressed") == "false"
  tab.click("Bridge A")
  expect tally(tab) == "0/1 0 1"
}

test "she can't winch a bridge that she can't get to" {
  tab = open_round(4)
  tab.click("Bridge C")
  expect status(tab) == "She has to stand at one end of C to winch it in, and can't get to either."
  expect tab.attribute("Bridge C", "aria-pressed") == "false"
}

test "she can carry a bridge's rope to its other end, but no further" {
  tab = open_round(5)
  tab.click("Bridge B")
  walk_to(tab, "Cottage")
  expect status(tab) == "Winching in B from the Cottage. Now choose a bridge to take the rope."
  walk_to(tab, "Lighthouse")
  expect tab.attribute("Bridge B", "aria-pressed") == "false"
}
