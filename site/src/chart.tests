test "a chart gives the islands, anchors, rocks and bridges" {
  round = read("c . P\n. # .\n. . g", "pc3 pg2") else panic("it wasn't read")
  expect round.places == [:cottage, :post_office, :grove]
  expect round.sky.islands == [Cell { x: 0, y: 0 }, Cell { x: 2, y: 0 }, Cell { x: 2, y: 2 }]
  expect round.sky.anchors == [1] and round.sky.rocks == [Cell { x: 1, y: 1 }]
  expect round.sky.bridges[0] == Bridge { first: 1, last: 0, length: 3 }
  expect round.sky.rope == 5 and round.carrier == 1 and round.waiting == [0]
}

test "a chart with a mistake isn't read" {
  expect read("p . c", "pc2") is not none
  expect read("p . x", "px2") is none
  expect read("p c c", "pc1") is none
  expect read("g . c", "gc2") is none
  expect read("p . c", each("pc1", "pc", "pw2", "pp2")) is none
}
