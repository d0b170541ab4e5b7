import ./chart

fn start(drawing: Str, bridges: Str) -> Round {
  chart.read(drawing, bridges) else panic("a bad chart")
}

// What's said when the carrier winches in A from the Post Office, and pays out to C.
fn objection(drawing: Str, bridges: Str) -> Text {
  var round = start(drawing, bridges)
  round.winch(0, 2) catch reason {
    return refusal(round, Winch { island: round.carrier, shorten: 0, lengthen: 2 }, reason)
  }

  "none"
}

test "a refusal names the anchored island" {
  expect objection("c . p . w g", "pw2 pc2 wg1") == "none"
  expect objection("c . P . w g", "pw2 pc2 wg1")
    == "Refused: the Post Office is anchored, so it can't be hauled."
  expect objection("C . p . w g", "pw2 pc2 wg1")
    == "Refused: it would tow the Cottage, which is anchored."
}

test "a refusal names the two things that would collide" {
  expect objection("c . p w g", "pw1 pc2 wg1") == "Refused: the Post Office would hit the Windmill."
  expect objection("p . w g\n. . . .\nc # . .", "pw2 pc2 wg1")
    == "Refused: the Cottage would hit a rock."
  expect objection("p . w g\n. # . .\nc . . .", "pw2 pc2 wg1")
    == "Refused: bridge B would hit a rock."
  expect objection("p . w\n. g .\nc . .", "pw2 pc2 gw2") == "Refused: bridge B would hit the Grove."
}

test "a bridge's summary gives its ends, its length and its state" {
  round = start("p . c\n. . .\n. w .", "pc4 wp3")
  expect bridge_summary(round, 0) == "Post Office to Cottage: 4 long, 2 slack and straight"
  expect bridge_summary(round, 1) == "Windmill to Post Office: 3 long, taut and bent"
}
