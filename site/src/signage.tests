import time
import ./daily
import ./levels { levels }
import ./sky { Winch }

// The nearest `count` skies that winches lead to from a round's start, with every letter waiting.
fn rounds_near(start: Round, count: Size) -> List<Round> {
  var skies: List<Sky> = [start.sky], seen = Set.of([start.sky]), next = 0
  while next < skies.size < count {
    from = copy skies[next]
    next += 1
    for shorten, bridge in from.bridges {
      for island in [bridge.first, bridge.last] {
        for lengthen in 0..from.bridges.size {
          var sky = copy from
          sky.winch(Winch { island, shorten, lengthen }) catch _ { continue }
          if seen.has(sky) { continue }
          seen.add(sky)
          skies.push(sky)
        }
      }
    }
  }

  skies.map(sky => Round.of(sky, start.places) else panic("it's not a round"))
}

fn patches(round: Round, signage: Signage, lens: Lens, is_compact: Bool) -> List<Patch> {
  sky = round.sky
  islands = sky.islands.map(cell => lens.middle_of(cell))
  var all = round.waiting.map(island => letter_patch(lens).at(islands[island]))
  for i, name in signage.names { all.push(name.patch().at(islands[i])) }
  for i, perch in signage.perches { all.push(Label.of(sky, i, lens, is_compact).patch(perch)) }

  all
}

fn are_apart(all: [Patch]) -> Bool {
  for i, patch in all {
    if patch.overlap(all[..i]) > 0.0 { return false }
  }

  true
}

// Every round's start, and those of a week of daily rounds.
fn start_of(number: Int) -> Round {
  if number < levels.size { return levels[number].start() }
  date = time.Date.parse("2027-03-01")?.plus_days(number - levels.size) else panic("no such day")
  daily.level_for(date).start()
}

fn point_in(pair: Str) -> Point {
  [x, y] = pair.words().list().filter_map(it => it.to_float()) else panic("it's not a point")
  Point { x, y }
}

// Whether a click at this point would be on the bridge, whose halo is 38 wide.
fn is_on(shape: Ropework, point: Point) -> Bool {
  line = shape.middle_line()[1..].split('L').list().map(point_in)
  for i in 1..line.size {
    for tenth in 0..=10 {
      near = line[i - 1].toward(line[i], F64(tenth) / 10.0)
      if (near.x - point.x).hypot(near.y - point.y) <= 19.0 { return true }
    }
  }

  false
}

test "wherever the islands are winched to, each label finds room on its own bridge" {
  set_time_limit(2m)
  for round in rounds_near(start_of(each(0..27)), 1000) {
    for lens in Lens.all {
      for is_compact in [false, true] {
        signage = Signage.of(round, lens, is_compact)
        expect are_apart(patches(round, signage, lens, is_compact))
        for i, perch in signage.perches {
          shape = Ropework.of(round.sky.bridges[i], round.sky.islands, lens)
          expect is_on(shape, shape.label_point(perch))
        }
      }
    }
  }
}

test "a label only touches a cross if it has no room anywhere else" {
  set_time_limit(2m)
  lens = each(Lens.wide, Lens.tall)
  for round in rounds_near(start_of(each(0..27)), 300) {
    signage = Signage.of(round, lens, true)
    crosses = forecast.collisions(round).map(cell => cross.at(lens.middle_of(cell)))
    all = patches(round, signage, lens, true)
    for i, perch in signage.perches {
      label = Label.of(round.sky, i, lens, true)
      if label.patch(perch).overlap(crosses) == 0.0 { continue }
      others = all.filter(patch => patch != label.patch(perch)) + crosses
      expect label.shape.perches().all(other => label.patch(other).overlap(others) > 0.0)
    }
  }
}

test "a label that's in nobody's way stays in the middle of its bridge" {
  signage = Signage.of(levels[0].start(), each(Lens.wide, Lens.tall), each(false, true))
  expect signage.perches == [Perch { at: 1.0, side: 0.0 }, Perch { at: 1.0, side: 0.0 }]
}
