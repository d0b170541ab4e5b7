import ./chart

fn start(drawing: Str, bridges: Str) -> Round {
  chart.read(drawing, bridges) else panic("a bad chart")
}

// What's said when the carrier winches in A from the Post Office, and pays out to C.
fn forecast_of(drawing: Str, bridges: Str) -> Text {
  round = start(drawing, bridges)
  outlook(round, Forecast.of(round, 0, 2) else panic("she can't try that"))
}

test "a forecast names each island that would move" {
  expect forecast_of("p . w g c", "pw2 gc1 wg1")
    == "From A to C: hauls the Post Office, and tows nothing."
  expect forecast_of("b l c p . w g", "pw2 pc1 wg1 cl1 lb1")
    == "From A to C: hauls the Post Office, and tows the Bakery, the Lighthouse and the Cottage."
}

test "a refusal names the anchored island" {
  expect forecast_of("c . p . w g", "pw2 pc2 wg1")
    == "From A to C: hauls the Post Office, and tows the Cottage."
  expect forecast_of("c . P . w g", "pw2 pc2 wg1")
    == "Refused: the Post Office is anchored, so it can't be hauled."
  expect forecast_of("C . p . w g", "pw2 pc2 wg1")
    == "Refused: it would tow the Cottage, which is anchored."
}

test "a refusal names the two things that would collide" {
  expect forecast_of("c . p w g", "pw1 pc2 wg1")
    == "Refused: the Post Office would hit the Windmill."
  expect forecast_of("p . w g\n. . . .\nc # . .", "pw2 pc2 wg1")
    == "Refused: the Cottage would hit a rock."
  expect forecast_of("p . w g\n. # . .\nc . . .", "pw2 pc2 wg1")
    == "Refused: bridge B would hit a rock."
  expect forecast_of("p . w\n. g .\nc . .", "pw2 pc2 gw2")
    == "Refused: bridge B would hit the Grove."
}

test "a bridge's summary gives its ends, its length and its state" {
  round = start("p . c\n. . .\n. w .", "pc4 wp3")
  expect bridge_summary(round, 0) == "Post Office to Cottage: 4 long, 2 slack and straight"
  expect bridge_summary(round, 1) == "Windmill to Post Office: 3 long, taut and bent"
}

test "a refusal is marked on the square where it would go wrong" {
  (drawing, x, y) = each(("p . w g\n. # . .\nc . . .", 1, 1), ("p . w g\n. . . .\nC . . .", 0, 2))
  round = start(drawing, "pw2 pc2 wg1")
  expect Forecast.of(round, 0, 2)?.trouble(round) == Cell { x, y }
}
