test "a bridge runs along its first end's row, and then along its last end's column" {
  (a, b) = (Cell { x: 3, y: 0 }, Cell { x: 1, y: 2 })
  expect between(a, b) == [Cell { x: 2, y: 0 }, Cell { x: 1, y: 0 }, Cell { x: 1, y: 1 }]
  expect between(b, a) == [Cell { x: 2, y: 2 }, Cell { x: 3, y: 2 }, Cell { x: 3, y: 1 }]
}

test "a bridge between neighbors passes over nothing" {
  expect between(Cell { x: 0, y: 0 }, Cell { x: 0, y: -1 }).is_empty()
}
