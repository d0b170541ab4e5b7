import random

fn at(x: Int, y: Int) -> Cell { Cell { x, y } }

fn bridge(first: Size, last: Size, length: Int) -> Bridge { Bridge { first, last, length } }

// Five islands in a row, with bridges of 2 between them. The second bridge has `spare` more.
fn train(spare: Int, anchors: [Size] = [], rocks: [Cell] = []) -> Sky {
  islands = [at(0, 0), at(2, 0), at(4, 0), at(6, 0), at(8, 0)]
  bridges = [bridge(0, 1, 2), bridge(1, 2, 2 + spare), bridge(2, 3, 2), bridge(3, 4, 2)]
  Sky.of(islands, anchors, rocks, bridges) else panic("the train breaks a rule")
}

const haul_east = Winch { island: 3, shorten: 3, lengthen: 0 }

test "a hauled island tows those on taut bridges, as far back as the rope that's paid out" {
  var sky = train(0)
  sky.winch(haul_east)
  expect sky.islands.map(cell => cell.x) == [0, 3, 5, 7, 8]
  expect sky.bridges.map(it => it.length) == [3, 2, 2, 1]
  expect [0, 1, 2, 3].all(i => sky.is_walkable(i))
}

test "a slack bridge lets its island stay put" {
  var sky = train(1)
  sky.winch(haul_east)
  expect sky.islands.map(cell => cell.x) == [0, 2, 5, 7, 8]
  expect [0, 1, 2, 3].map(i => sky.slack(i)) == [1, 0, 0, 0]
}

test "taking up slack moves nothing, even at an anchored island" {
  var sky = train(1, anchors: [1])
  sky.winch(Winch { island: 1, shorten: 1, lengthen: 3 })
  expect sky.islands == train(1).islands
  expect sky.is_walkable(1) and not sky.is_walkable(3)
}

test "a winch that would haul or tow an anchored island is refused" {
  anchor: Size = each(1, 2, 3)
  var sky = train(0, anchors: [anchor])
  expect sky.winch(haul_east) fails Refusal.anchored(anchor)
  expect sky == train(0, anchors: [anchor])
}

test "an island can't be hauled into the far end of its bridge" {
  var sky = train(0)
  sky.winch(haul_east)
  expect sky.winch(haul_east) fails Refusal.collision(at(8, 0))
}

test "a winch needs two different bridges, and a place at the end of one" {
  var sky = train(0)
  expect sky.winch(Winch { island: 3, shorten: 3, lengthen: 3 }) fails Refusal.impossible
  expect sky.winch(Winch { island: 0, shorten: 3, lengthen: 1 }) fails Refusal.impossible
  expect sky.winch(Winch { island: 3, shorten: 3, lengthen: 4 }) fails Refusal.impossible
}

// A bent bridge from 0 to 1, and a straight one from 0 to 2.
fn elbow(rocks: [Cell]) -> Sky {
  bridges = [bridge(0, 1, 3), bridge(0, 2, 2), bridge(2, 3, 1)]
  Sky.of([at(0, 0), at(1, 2), at(0, -2), at(-1, -2)], [], rocks, bridges) else panic("a bad elbow")
}

test "an island is hauled along its own leg of a bent bridge" {
  var sky = elbow([])
  expect sky.slack(0) == 0 and not sky.is_walkable(0)
  sky.winch(Winch { island: 1, shorten: 0, lengthen: 1 })
  expect sky.islands[1] == at(1, 1)
  sky.winch(Winch { island: 0, shorten: 0, lengthen: 1 })
  expect sky.islands[0] == at(1, 0) and sky.is_walkable(0)
}

test "neither a towed island nor its bridge may hit a rock" {
  rock = each(at(1, -2), at(1, -1))
  var sky = elbow([rock])
  expect sky.winch(Winch { island: 0, shorten: 0, lengthen: 2 }) fails Refusal.collision(rock)
}

test "a sky can't begin overstretched, tangled or with a loose end" {
  islands = [at(0, 0), at(2, 0), at(1, -1), at(1, 1)]
  expect Sky.of(islands, [], [], [bridge(0, 1, 2)]) is not none
  expect Sky.of(islands, [], [], [bridge(0, 1, 1)]) is none
  expect Sky.of(islands, [], [], [bridge(0, 1, 2), bridge(2, 3, 2)]) is none
  expect Sky.of(islands, [], [], [bridge(0, 4, 2)]) is none
}

// The rest is a slow model of a winch, which shares no code with the real one.

// Every square of a bridge, with both of its ends.
fn model_path(first: Cell, last: Cell) -> List<Cell> {
  var path: List<Cell> = [first], here = first
  while here != last {
    if here.x != last.x {
      here.x += (last.x - here.x).clamp(-1, 1)
    } else {
      here.y += (last.y - here.y).clamp(-1, 1)
    }

    path.push(here)
  }

  path
}

// Tries every set of islands, and moves the smallest that leaves no bridge overstretched.
fn model_islands(sky: Sky, winch: Winch, bridges: [Bridge]) -> List<Cell> {
  hauling = bridges[winch.shorten]
  var path = model_path(sky.islands[hauling.first], sky.islands[hauling.last])
  if winch.island == hauling.last { path.reverse() }

  var best = List<Cell>(), fewest = 99
  for set in 0..(1 << sky.islands.size) {
    var cells = copy sky.islands, count = 0
    for i in 0..cells.size {
      if (set >> i) & 1 == 0 { continue }
      cells[i] = at(cells[i].x + path[1].x - path[0].x, cells[i].y + path[1].y - path[0].y)
      count += 1
    }

    fits = bridges.all(it => model_path(cells[it.first], cells[it.last]).size - 1 <= it.length)
    if fits and count < fewest { (best, fewest) = (cells, count) }
  }

  best
}

fn model_has_collision(cells: [Cell], rocks: [Cell], bridges: [Bridge]) -> Bool {
  var all = cells + rocks
  for it in bridges {
    path = model_path(cells[it.first], cells[it.last])
    if path.size > 2 { all.extend(path[1..path.size - 1]) }
  }

  Set.of(all).size < all.size
}

fn random_sky(edit rng: random.Rng) -> Sky {
  loop {
    cells = List.filled_by(6, _ => at(rng.below(6), rng.below(6)))
    bridges = [(0, 1), (2, 1), (2, 3), (3, 0), (4, 3)].map(((first, last)) => {
      bridge(first, last, model_path(cells[first], cells[last]).size - 1 + rng.below(4) / 3)
    })

    if Sky.of(cells[..5], [rng.below(5)], cells[5..], bridges) is some(sky) { return sky }
  }
}

test "winches agree with the slow model" (seed: u32) {
  var rng = random.new(seed), sky = random_sky(edit rng)
  for _ in 0..6 {
    shorten = rng.below(5)
    island = if rng.chance(0.5) { sky.bridges[shorten].first } else { sky.bridges[shorten].last }
    winch = Winch { island, shorten, lengthen: (shorten + 1 + rng.below(4)) % 5 }

    var bridges = copy sky.bridges
    bridges[shorten].length -= 1
    bridges[winch.lengthen].length += 1
    cells = model_islands(sky, winch, bridges)
    if cells[sky.anchors[0]] != sky.islands[sky.anchors[0]] {
      expect sky.winch(winch) fails Refusal.anchored(_)
    } else if model_has_collision(cells, sky.rocks, bridges) {
      expect sky.winch(winch) fails Refusal.collision(_)
    } else {
      sky.winch(winch)
      expect sky.islands == cells and sky.bridges == bridges
    }
  }
}
