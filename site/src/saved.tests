import random
import test_tabs { BrowserTab, css, open_tab, role, wait }
import ./helpers {
  carrier_position, choose_each, go_to_round, heading, is_playing, lengths, move_rope, open_album,
  open_round, open_with, press_each, stamp_count, tally, walk_to,
}

with test_tabs

test "a reload keeps the round as it stands, and its winches can still be undone" {
  tab = open_round(2)
  move_rope(tab, "B", "A")
  walk_to(tab, "Windmill")
  tab.reload()
  expect is_playing(tab, "2. There and Back") and tally(tab) == "2/2 1 2"
  expect lengths(tab) == "3 2" and carrier_position(tab) == "translate(0.0 279.0)"
  tab.click("Undo")
  tab.reload()
  expect tally(tab) == "1/2 0 2" and lengths(tab) == "2 3"
}

test "saved moves stop at the first that the rules don't allow" {
  bad = each(`{"cross":9}`, `{"cross":0}`, `{"winch":[1,1]}`, `{"winch":[7,0]}`)
  tab = open_with(
    bookmark: `{"level":"first-post","moves":[{"winch":[1,0]},` + bad + `,{"cross":1}]}`
  )
  expect tally(tab) == "0/1 1 1" and lengths(tab) == "3 2"
}

test "a bookmark that makes no sense opens the first round" {
  tab = open_with(bookmark: each("nonsense", `{"level":"gone","moves":[{"winch":[1,0]}]}`))
  expect is_playing(tab, "1. First Post") and tally(tab) == "0/1 0 1"
}

test "a round can be finished when nothing can be saved" {
  tab = open_round(1)
  tab.set_storage_full(true)
  choose_each(tab, ["Bridge B", "Bridge A", "Walk to the Cottage", "Walk to the Post Office"])

  wait(3s)
  expect tab.is_visible(role(:dialog, "Round finished"))
}

test "a round takes hundreds of moves, and a reload keeps them all" {
  set_time_limit(2m)
  tab = open_round(1)
  tab.set_frame_rate(5)

  // Each lap is to the Grove and back, and then a length of rope from B to A and back.
  for _ in 0..75 { press_each(tab, "left right b a a b") }

  expect tally(tab) == "0/1 150 1" and lengths(tab) == "2 3"
  tab.reload()
  expect tally(tab) == "0/1 150 1"
  move_rope(tab, "B", "A")
  walk_to(tab, "Cottage")
  walk_to(tab, "Post Office")
  expect tab.has_text(css(".finish p"), "Every letter delivered in 151 winches.")
}

// The page runs as JavaScript, and has to draw the same chart as daily.tests does natively.
test "a daily round that was saved on another day comes back on its own chart" {
  tab = open_with(bookmark: `{"level":"daily-2027-01-09","moves":[{"winch":[0,1]}]}`)
  expect is_playing(tab, "Daily Round") and tally(tab) == "0/4 1 6"
  expect lengths(tab) == "3 2 4 2"
  expect tab.attribute("Walk to the Windmill", "aria-description")
    == "Column 4, row 5, waiting for a letter"
}

// Where each island is and who's there, the rope on each bridge, and the counts.
fn round_shown(tab: BrowserTab) -> List<Text> {
  wait(5s)
  places = ["Post Office", "Cottage", "Windmill", "Lighthouse"]
  places.map(
    place => tab.attribute("Walk to the {place}", "aria-description") else panic("it's missing")
  ) + [lengths(tab), tally(tab)]
}

test "after any keys, a reload shows the round just as it was" {
  set_time_limit(2m)
  keys = ["a", "b", "c", "a", "b", "c", "up", "down", "left", "right", "z", "y", "r"]
  tab = open_round(5)
  tab.set_frame_rate(5)
  var rng = random.new(each(0..4))
  for _ in 0..15 {
    for _ in 0..1 + rng.below(8) { tab.press(keys[rng.below(keys.size)]) }
    before = round_shown(tab)
    tab.reload()
    expect round_shown(tab) == before
  }
}

test "a stamp that couldn't be saved at the finish is given when the finished round comes back" {
  tab = open_round(1)
  tab.set_storage_full(true)
  press_each(tab, "b a right left")
  tab.set_storage_full(false)
  press_each(tab, "z y")
  tab.reload()
  expect tab.texts(css(".finish h2")) == ["Gold stamp"]
  open_album(tab)
  expect stamp_count(tab) == "1 of 20 stamps, 1 gold"
}

test "a look at another round doesn't lose the one that's under way" {
  tab = open_round(2)
  move_rope(tab, "B", "A")
  go_to_round(tab, 3)
  go_to_round(tab, 2)
  expect tally(tab) == "1/2 1 2" and lengths(tab) == "3 2"
}

test "playing another round in a second tab doesn't lose the one that's under way" {
  (first, second) = (open_round(2), open_round(3))
  move_rope(first, "B", "A")
  move_rope(second, "B", "A")
  first.reload()
  go_to_round(first, 2)
  expect tally(first) == "1/2 1 2" and lengths(first) == "3 2"
}

test "a tab that was left on the same round doesn't wipe out another tab's moves" {
  (forgotten, played) = (open_round(2), open_tab("/"))
  move_rope(played, "B", "A")
  played.close()
  walk_to(forgotten, "Cottage")
  forgotten.reload()
  expect tally(forgotten) == "1/2 1 2" and lengths(forgotten) == "3 2"
}

fn title_and_state(tab: BrowserTab) -> (Text, Text) {
  wait(3s)
  carrier = carrier_position(tab) else panic("she's missing")
  (heading(tab), "{tally(tab)}, {lengths(tab)}, {carrier}")
}

test "every round is as it was last left, whichever tab is used and whatever came between" {
  set_time_limit(2m)
  keys = ["a", "b", "c", "d", "a", "b", "c", "d", "up", "down", "left", "right", "z", "y", "r"]
  tabs = [open_round(13), open_tab("/")]
  for tab in tabs { tab.set_frame_rate(5) }
  var rng = random.new(each(0..4)), last_left = Map<Text, Text>()
  for _ in 0..25 {
    tab = tabs[rng.below(2)]
    match rng.below(4) {
      0 => tab.reload()
      1 => go_to_round(tab, 13 + rng.below(3))
      else => {}
    }

    (title, found) = title_and_state(tab)
    expect found == (last_left.get(title) else found)
    for _ in 0..4 { tab.press(keys[rng.below(keys.size)]) }
    last_left[title] = title_and_state(tab).1
  }
}

test "a tab that slept through another's moves catches up when it's shown" {
  tab = open_round(2)
  tab.hide()
  bookmark = `{"level":"there-and-back","moves":[{"cross":0},{"winch":[1,0]}]}`
  tab.store(:local, "winch-bookmark", bookmark, is_heard: false)
  tab.show()
  expect tally(tab) == "1/2 1 2"
}

test "moves that couldn't be saved aren't taken for another tab's undoing" {
  tab = open_round(2)
  tab.set_storage_full(true)
  move_rope(tab, "B", "A")
  tab.hide()
  tab.show()
  expect tally(tab) == "1/2 1 2"
  go_to_round(tab, 3)
  go_to_round(tab, 2)
  expect tally(tab) == "1/2 1 2"
}

test "another tab's round leaves this one's Undo, Redo and held bridge alone" {
  (tab, other) = (open_round(2), open_tab("/"))
  move_rope(tab, "B", "A")
  tab.click("Undo")
  tab.click("Bridge B")
  go_to_round(other, 3)
  move_rope(other, "B", "A")
  expect tab.is_enabled("Redo") and tab.attribute("Bridge B", "aria-pressed") == "true"
}

test "a round that was left finished starts afresh" {
  tab = open_round(1)
  press_each(tab, "b a right left")
  wait(3s)
  tab.press("enter")
  go_to_round(tab, 1)
  expect tally(tab) == "0/1 0 1"
}

test "a round that was finished in another tab starts afresh" {
  (tab, other) = (open_round(1), open_round(2))
  press_each(tab, "b a right left")
  tab.close()
  go_to_round(other, 1)
  expect tally(other) == "0/1 0 1"
}
