import random
import test_tabs { BrowserTab, css, open_tab, wait }
import ./helpers {
  follow_link, heading, is_playing, lengths, open_round, shelf_now, status, tally, walk_to,
}

with test_tabs

test "the first round is drawn as its chart has it" {
  tab = open_tab("/")
  expect tab.texts(css(".scenery .name")) == ["Grove", "Post Office", "Cottage"]
  expect tab.texts(css(".bridge-badge .length")) == ["2", "3"]
  expect tab.texts(css(".bridge-badge.rope-1 .slack")) == ["1 slack"]
  expect tab.count(css(".deck.walkable")) == 1 and tab.count(css(".rope-0 .walkable")) == 1
  expect tab.count(css(".letter")) == 1
}

test "anchors, rocks and corners are drawn on their own squares" {
  tab = open_round(6)
  expect tab.count(css(".anchor")) == 1
  expect tab.count(css(`[transform="translate(696.0 396.0)"] > .anchor`)) == 1
  expect tab.count(css(`[transform="translate(116.0 198.0)"] > .rock`)) == 1
  expect tab.count(css(".walkable")) == 2 and tab.count(css(".rope-2 .walkable")) == 0
  expect tab.attribute(css(".rope-2 .corner"), "transform") == "translate(116.0 330.0)"
  expect tab.attribute("Walk to the Observatory", "aria-description")
    == "Column 7, row 1, anchored, waiting for a letter"
}

test "the example in README.md runs as it's shown" {
  tab = open_tab("/")
  expect heading(tab) == "1. First Post" and lengths(tab) == "2 3"
  tab.click("Bridge B")
  expect status(tab).starts_with("Winching in B from the Post Office.")
  tab.click("Bridge A")
  walk_to(tab, "Cottage")
  expect lengths(tab) == "3 2" and tally(tab) == "1/1 1 1"
  walk_to(tab, "Post Office")
  expect tab.is_visible("Gold stamp")

  follow_link(tab, "/?chart=p.c/.../..w&bridges=pc2,cw3&title=Home%20Run")
  expect is_playing(tab, "Home Run") and shelf_now(tab) == ["Home Run Par 2"]
}

// The rope that's drawn in the picture, in the bar, and in the total.
fn rope_shown(tab: BrowserTab) -> (Int, Int, Int?) {
  in_picture = tab.texts(css(".bridge-badge .length")).sum(length => length.to_int() else 0)
  (in_picture, tab.count(css(".piece i")), tab.texts(css(".total b")).join("").to_int())
}

test "whatever is pressed, the page keeps going and shows the same amount of rope everywhere" {
  set_time_limit(2m)
  tab = open_round(each(1, 13))
  tab.set_frame_rate(5)
  tab.run_random_steps(60)
  wait(10s)
  (in_picture, in_bar, total) = rope_shown(tab)
  expect in_picture == in_bar and total == in_bar
}

test "the rope that's shown stays the same through any keys, however fast they come" {
  set_time_limit(2m)
  keys = ["a", "b", "c", "d", "e", "f", "up", "down", "left", "right", "z", "y", "h", "escape"]
  tab = open_round(13)
  tab.set_frame_rate(5)
  var rng = random.new(each(0..6))
  for _ in 0..60 {
    tab.press(keys[rng.below(keys.size)])
    expect rope_shown(tab) == (14, 14, some(14))
  }
}
