import test_tabs { css }
import ./helpers { open_round }

with test_tabs

test "the last round's picture gets all the room that the cards leave" {
  set_time_limit(2m)
  tab = open_round(20)
  for (width, height, across, down) in [
    (1280, 800, 1258.0, 596.0), (360, 640, 344.0, 367.0), (740, 360, 359.0, 344.0),
    (360, 330, 344.0, 180.0), (240, 427, 224.0, 180.0),
  ] {
    tab.resize(width, height)
    space = tab.bounding_box(css(".stage"))
    expect (space.width - across).abs() <= 1.0 and (space.height - down).abs() <= 1.0
  }
}

// The badges are sized by this. If it fails, bring the cards' sizes in layout.stet up to date.
test "the room that's worked out for the picture is what the cards leave it" {
  set_time_limit(2m)
  tab = open_round(20)
  for (width, height, arrangement, leeway) in [
    (1280, 800, Arrangement.wide, 1.0), (900, 700, Arrangement.wide, 1.0),
    (640, 800, Arrangement.stacked, 1.0), (360, 640, Arrangement.stacked, 1.0),
    (560, 500, Arrangement.stacked, 1.0), (320, 700, Arrangement.narrow, 6.0),
    (279, 800, Arrangement.narrowest, 6.0), (561, 500, Arrangement.beside, 1.0),
    (1000, 520, Arrangement.beside, 1.0),
  ] {
    tab.resize(width, height)
    screen = Screen { width, height }
    (space, (across, down)) = (tab.bounding_box(css(".stage")), screen.stage())
    expect screen.arrangement() == arrangement
    expect (space.width - across).abs() <= 1.0 and (space.height - down).abs() <= leeway
  }
}
