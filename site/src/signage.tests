import time
import ./daily
import ./levels { levels }
import ./scene { Scene }
import ./sky { Winch }

// The nearest `count` skies that winches lead to from a round's start, with every letter waiting.
fn rounds_near(start: Round, count: Size) -> List<Round> {
  var skies: List<Sky> = [start.sky], seen = Set.of([start.sky]), next = 0
  while next < skies.size < count {
    from = copy skies[next]
    next += 1
    for shorten, bridge in from.bridges {
      for island in [bridge.first, bridge.last] {
        for lengthen in 0..from.bridges.size {
          var sky = copy from
          sky.winch(Winch { island, shorten, lengthen }) catch _ { continue }
          if seen.has(sky) { continue }
          seen.add(sky)
          skies.push(sky)
        }
      }
    }
  }

  skies.map(sky => Round.of(sky, start.places) else panic("it's not a round"))
}

const screens = [
  Screen { width: 1280, height: 800 },
  Screen { width: 800, height: 1280 },
  Screen { width: 360, height: 640 },
  Screen { width: 740, height: 360 },
]

fn badge_in(round: Round, scene: Scene, screen: Screen, bridge: Size) -> Badge {
  Badge.of(round.sky, bridge, screen, scene.signage.badge_size.zoom)
}

// The names come first, then the badges, and then the letters.
fn patches(round: Round, scene: Scene, screen: Screen) -> List<Patch> {
  var all = List<Patch>()
  for i, name in scene.signage.names { all.push(name.patch().at(scene.islands[i])) }
  for i, perch in scene.signage.perches { all.push(badge_in(round, scene, screen, i).patch(perch)) }
  all + round.waiting.map(island => letter_patch(scene.lens).at(scene.islands[island]))
}

fn are_apart(all: [Patch]) -> Bool {
  for i, patch in all {
    if patch.overlap(all[..i]) > 0.0 { return false }
  }

  true
}

// Every round's start, and those of a week of daily rounds.
fn start_of(number: Int) -> Round {
  if number < levels.size { return levels[number].start() }
  date = time.Date.parse("2027-03-01")?.plus_days(number - levels.size) else panic("no such day")
  daily.level_for(date).start()
}

fn point_in(pair: Str) -> Point {
  [x, y] = pair.words().list().filter_map(it => it.to_float()) else panic("it's not a point")
  Point { x, y }
}

// Whether a click at this point would be on the bridge, whose halo is 38 wide.
fn is_on(shape: Ropework, point: Point, within: F64 = 19.0) -> Bool {
  line = shape.middle_line()[1..].split('L').list().map(point_in)
  for i in 1..line.size {
    for tenth in 0..=10 {
      near = line[i - 1].toward(line[i], F64(tenth) / 10.0)
      if (near.x - point.x).hypot(near.y - point.y) <= within { return true }
    }
  }

  false
}

test "wherever the islands are winched to, each badge finds room on its own bridge" {
  set_time_limit(2m)
  start = start_of(each(0..27))
  for round in rounds_near(start, 1000) {
    for screen in screens {
      scene = Scene.of(round, start.sky, screen)
      expect are_apart(patches(round, scene, screen))
      for i, shape in scene.bridges { expect is_on(shape, scene.badge_point(i)) }
    }
  }
}

test "a badge only touches a cross if it has no room anywhere else" {
  set_time_limit(2m)
  (start, screen) = (start_of(each(0..27)), screens[each(2, 3)])
  for round in rounds_near(start, 300) {
    scene = Scene.of(round, start.sky, screen)
    crosses = forecast.collisions(round).map(cell => cross.at(scene.lens.middle_of(cell)))
    for i, perch in scene.signage.perches {
      badge = badge_in(round, scene, screen, i)
      others = patches(round, scene, screen).filter(it => it != badge.patch(perch)) + crosses
      expect badge.patch(perch).overlap(crosses) == 0.0
        or badge.shape.perches().all(other => badge.patch(other).overlap(others) > 0.0)
    }
  }
}

test "on a phone, a name is in the frame, and only stops growing when it's large or out of room" {
  set_time_limit(2m)
  (start, screen) = (start_of(each(0..27)), screens[each(2, 3)])
  for round in rounds_near(start, 300) {
    scene = Scene.of(round, start.sky, screen)
    all = patches(round, scene, screen)
    for i, name in scene.signage.names {
      expect scene.frame.left <= all[i].left and all[i].right <= scene.frame.right
      larger = Name { place: name.place, size: name.size + 1.0 }.patch().at(scene.islands[i])
      expect name.size == name_sizes(screen, scene.frame).1
        or larger.overlap(all[..i] + all[i + 1..]) > 0.0
        or larger.left < scene.frame.left
        or larger.right > scene.frame.right
    }
  }
}

test "a badge that's in nobody's way stays in the middle of its bridge" {
  start = levels[0].start()
  expect Scene.of(start, start.sky, screens[each(0..screens.size)]).signage.perches
    == [Perch { at: 1.0, side: 0.0 }, Perch { at: 1.0, side: 0.0 }]
}

// The frame of a chart that spans the whole grid.
fn widest_frame(lens: Lens) -> Frame {
  (half, depth) = (6.0 * lens.across + 58.0, 12.0 * lens.down)
  Frame { left: -half, top: -96.0, right: half, bottom: depth + 96.0 }
}

fn distance(point: Point, patch: Patch) -> F64 {
  nearest = Point {
    x: point.x.clamp(patch.left, patch.right),
    y: point.y.clamp(patch.top, patch.bottom),
  }

  (nearest.x - point.x).hypot(nearest.y - point.y)
}

// A letter's or a name's patch is at least this much larger than what's drawn. The tightest gaps
// in these rounds are narrower than a badge by just under that.
const margin = 1.0

// On a phone a badge is round, so a corner of its patch may overlap something that it doesn't.
test "in the widest frame, a phone's larger badges touch their bridges, and no letter or name" {
  set_time_limit(2m)
  (start, screen) = (start_of(each(0..27)), screens[each(2, 3)])
  for round in rounds_near(start, 100) {
    var scene = Scene.of(round, start.sky, screen)
    scene.signage = Signage.of(round, screen, widest_frame(scene.lens))
    all = patches(round, scene, screen)
    signs = all[..round.places.size] + all[round.places.size + scene.bridges.size..]
    radius = 11.0 * scene.signage.badge_size.zoom
    for i, shape in scene.bridges {
      expect signs.all(sign => distance(scene.badge_point(i).raised(3.0), sign) >= radius - margin)
      expect is_on(shape, scene.badge_point(i), within: radius + 10.0)
    }
  }
}
