import test_tabs { wait }
import ./helpers { carrier_position, choose_each, go_to_round, lengths, open_round, position_of }

with test_tabs

test "a hauled island glides to its new square" {
  tab = open_round(3)
  tab.click("Bridge B")
  tab.click("Bridge A")
  wait(300ms)
  expect position_of(tab, "Post Office") != "translate(232.0 132.0)"
  expect position_of(tab, "Post Office") != "translate(348.0 198.0)"
  wait(1s)
  expect position_of(tab, "Post Office") == "translate(348.0 198.0)"
}

test "moves that are made without waiting are all shown in the end" {
  tab = open_round(2)
  choose_each(tab, ["Bridge B", "Bridge A", "Walk to the Windmill"])
  wait(2s)
  expect lengths(tab) == "3 2" and carrier_position(tab) == "translate(0.0 279.0)"
}

test "nothing glides for someone who has asked for less motion" {
  set_time_limit(2m)
  tab = open_round(3)
  tab.set_reduced_motion(true)
  tab.click("Bridge B")
  tab.click("Bridge A")
  wait(60ms)
  expect position_of(tab, "Post Office") == "translate(348.0 198.0)"
}

test "changing the round in the middle of a haul leaves nothing of it" {
  tab = open_round(3)
  tab.click("Bridge B")
  tab.click("Bridge A")
  wait(300ms)
  go_to_round(tab, 4)
  wait(2s)
  expect lengths(tab) == "3 3 2" and position_of(tab, "Post Office") == "translate(-232.0 264.0)"
}
