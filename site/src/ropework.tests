fn rope(x: F64, y: F64, length: F64) -> Ropework {
  Ropework { first: Spot { x: 0.0, y: 0.0 }, last: Spot { x, y }, length, lens: :wide }
}

fn middle_of(shape: Ropework) -> Text { shape.badge_point(shape.perches()[0]).pair() }

test "a taut, straight bridge runs from rim to rim" {
  line = rope(2.0, 0.0, 2.0).middle_line()
  expect line.starts_with("M29.0 16.5L") and line.ends_with("L203.0 115.5")
  expect middle_of(rope(2.0, 0.0, 2.0)) == "116.0 66.0"
}

test "a bridge sags further with each length of slack" {
  expect middle_of(rope(0.0, -2.0, 2.0)) == "116.0 -66.0"
  expect middle_of(rope(0.0, -2.0, 3.0)) == "116.0 -36.7"
  expect middle_of(rope(0.0, -2.0, 4.0)) == "116.0 -22.0"
}

test "a bent bridge turns on the square where the rules have its corner" {
  bent = rope(-1.0, 2.0, 3.0)
  expect bent.bend() == 1.0 and bent.corner().pair() == "-116.0 -66.0"
  expect bent.middle_line().contains("L-116.0 -66.0L")
}
