import ./chart

// The islands are numbered p 0, c 1, w 2, g 3 and b 4. The bridge to w is slack, and the one to b
// is bent.
fn village() -> Round {
  chart.read("p . c . w\n. . . . .\n. . g . .\n. b . . .", "pc2 cw3 cg2 gb2")
    else panic("a bad chart")
}

test "she can't walk a slack bridge, a bent one, or one that's somewhere else" {
  var round = village()
  expect not round.cross(2)
  expect round.cross(0) and not round.cross(1)
  expect round.cross(2) and not round.cross(3)
  expect round.carrier == 3 and round.waiting == [2, 4] and round.winches == 0
}

test "a route takes only the bridges that can be walked" {
  expect village().routes() == [some([]), some([0]), none, some([0, 2]), none]
}

test "she goes to the nearer end of a bridge" {
  round = village()
  expect round.route_to_bridge(0) == some([]) and round.route_to_bridge(2) == some([0])
  expect round.route_to_bridge(3) == some([0, 2])
}

test "a route round a ring takes the short way" {
  ring = chart.read("p c w\nb . .\ng m s", "pc1 cw1 ws2 sm1 mg1 gb1 bp1") else panic("a bad chart")
  expect ring.routes()[5] == some([6, 5, 4]) and ring.routes()[6] == some([0, 1, 2])
}

test "the round is finished when every letter is delivered and she's home" {
  var round = chart.read("p . c . w", "pc2 cw3") else panic("a bad chart")
  expect not round.is_finished() and round.cross(0)
  round.winch(1, 0)
  expect round.cross(1) and round.cross(1) and round.waiting.is_empty()
  expect not round.is_finished() and not round.cross(0)
  round.winch(0, 1)
  expect round.cross(0) and round.is_finished() and round.winches == 2
}

test "a round needs just one Post Office" {
  sky = village().sky
  expect Round.of(sky, [:cottage, :grove, :post_office, :tent, :grove])?.carrier == 2
  expect Round.of(sky, [:cottage, :grove, :meadow, :tent, :grove]) is none
  expect Round.of(sky, [:cottage, :post_office, :post_office, :tent, :grove]) is none
}
