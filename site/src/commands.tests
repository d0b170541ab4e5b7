import random
import test_tabs { BrowserTab, open_tab, role, wait }
import ./helpers {
  carrier_position, choose_each, go_to_round, lengths, move_rope, open_round, position_of,
  press_each, status, tally, walk_to,
}

with test_tabs

test "Undo takes back a winch and the walks after it, and Redo brings them back" {
  tab = open_round(3)
  expect tab.is_disabled("Undo") and tab.is_disabled("Redo") and tab.is_disabled("Start over")
  move_rope(tab, "B", "A")
  walk_to(tab, "Cottage")
  tab.click("Undo")
  wait(1s)
  expect tally(tab) == "0/2 0 1" and lengths(tab) == "2 3"
  expect position_of(tab, "Post Office") == "translate(232.0 132.0)"
  tab.click("Redo")
  wait(1s)
  expect tally(tab) == "1/2 1 1" and lengths(tab) == "3 2" and tab.is_disabled("Redo")
}

test "starting over can be undone" {
  tab = open_round(2)
  move_rope(tab, "B", "A")
  tab.click("Start over")
  expect tally(tab) == "0/2 0 2"
  tab.press("r")
  tab.press("ctrl+z")
  expect tally(tab) == "1/2 1 2"
}

test "Undo lets go of a bridge, and never reaches into another round" {
  tab = open_round(2)
  move_rope(tab, "B", "A")
  tab.click("Bridge A")
  tab.press("z")
  expect tab.attribute("Bridge A", "aria-pressed") == "false"
  tab.press("y")
  go_to_round(tab, 3)
  expect tab.is_disabled("Undo") and tab.is_disabled("Redo")
}

test "a refused winch isn't a step to undo" {
  tab = open_round(6)
  move_rope(tab, "C", "B")
  expect tab.is_disabled("Undo")
}

test "a round can be played by keys alone" {
  tab = open_round(2)
  tab.press("right")
  tab.press("down")
  expect status(tab) == "Bridge B is slack. Only taut, straight bridges can be walked."
  press_each(tab, "a escape g b a down")
  wait(2s)
  expect carrier_position(tab) == "translate(0.0 279.0)"
  press_each(tab, "up a b left")
  wait(2s)
  expect tally(tab) == "2/2 2 2" and carrier_position(tab) == "translate(0.0 15.0)"
}

test "holding a bridge's key down keeps it on the winch" {
  tab = open_round(1)
  tab.key_down("b")
  tab.key_repeat("b")
  tab.key_up("b")
  expect tab.attribute("Bridge B", "aria-pressed") == "true"
}

test "the game's keys do nothing while the help is open" {
  tab = open_round(1)
  tab.press("?")
  expect tab.is_visible(role(:dialog, "How to play"))
  press_each(tab, "b a escape")
  expect not tab.is_visible(role(:dialog)) and tally(tab) == "0/1 0 1"
}

test "the sound is off at first, and stays on once it's asked for" {
  set_time_limit(2m)
  tab = open_tab("/")
  expect tab.attribute("Sound", "aria-pressed") == "false"
  tab.click("Sound")
  tab.reload()
  expect tab.attribute("Sound", "aria-pressed") == "true"
  tab.press("m")
  expect tab.attribute("Sound", "aria-pressed") == "false"
}

test "Redo doesn't take back letters that were delivered after Undo" {
  tab = open_round(5)
  move_rope(tab, "B", "A")
  tab.click("Undo")
  walk_to(tab, "Lighthouse")
  expect tally(tab) == "2/3 0 2"
  tab.press("y")
  expect tally(tab) == "2/3 0 2" and tab.is_disabled("Redo")
}

fn letters_delivered(tab: BrowserTab) -> Int {
  tally(tab).cut('/').0.to_int() else panic("there's no count of letters")
}

test "a letter stays delivered, through any winches and walks and Redo" {
  set_time_limit(2m)
  steps = ["a b", "b a", "b c", "right", "right", "left", "down", "z", "z", "z", "y", "y"]
  tab = open_round(each(2, 5))
  tab.set_frame_rate(5)
  var rng = random.new(each(0..10))
  for _ in 0..25 {
    (step, before) = (steps[rng.below(steps.size)], letters_delivered(tab))
    press_each(tab, step)
    expect step == "z" or letters_delivered(tab) >= before
  }
}

test "a delivery ends Redo and leaves Undo as it was, and other walks end neither" {
  tab = open_round(5)
  move_rope(tab, "B", "A")
  move_rope(tab, "A", "B")
  tab.click("Undo")
  walk_to(tab, "Post Office")
  expect tab.is_enabled("Redo")
  walk_to(tab, "Lighthouse")
  expect tally(tab) == "2/3 1 2" and tab.is_disabled("Redo")
  tab.click("Undo")
  expect tally(tab) == "0/3 0 2" and tab.is_disabled("Undo")
  tab.click("Redo")
  expect tally(tab) == "2/3 1 2"
}

test "Ctrl+Z undoes a winch, and Ctrl+Shift+Z redoes it" {
  tab = open_round(1)
  for (keys, rope, winches) in [
    ("b a", "3 2", 1), ("ctrl+z", "2 3", 0), ("ctrl+shift+z", "3 2", 1),
  ] {
    press_each(tab, keys)
    wait(2s)
    expect lengths(tab) == rope and tally(tab) == "0/1 {winches} 1"
  }
}

test "a bridge stays on the winch while the help is read" {
  tab = open_round(1)
  choose_each(tab, ["Bridge B", "Help"])
  expect tab.is_visible(role(:dialog, "How to play"))
  tab.click("Close")
  expect tab.attribute("Bridge B", "aria-pressed") == "true"
  tab.click("Bridge A")
  wait(2s)
  expect lengths(tab) == "3 2"
}
