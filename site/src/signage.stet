// Finds room in the picture for the things that have to be read: the letters, the islands' names
// and the bridges' badges.
import ./forecast
import ./layout { Screen }
import ./perspective { Lens, Point, mix }
import ./places { Place }
import ./ropework { Perch, Ropework }
import ./round { Round }
import ./scene { Frame }
import ./sky { Sky }

// The part of the picture that something takes up.
pub data Patch { left: F64, top: F64, right: F64, bottom: F64 }

fn Patch.at(self, point: Point) -> Patch {
  Patch {
    left: @left + point.x,
    top: @top + point.y,
    right: @right + point.x,
    bottom: @bottom + point.y,
  }
}

fn Patch.overlap(self, others: [Patch]) -> F64 {
  var area = 0.0
  for other in others {
    width = min(@right, other.right) - max(@left, other.left)
    height = min(@bottom, other.bottom) - max(@top, other.top)
    if width > 0.0 and height > 0.0 { area += width * height }
  }

  area
}

// A building, with the carrier at its door, or a red cross if it's anchored.
const house = Patch { left: -20.0, top: -50.0, right: 20.0, bottom: 19.0 }

const cross = Patch { left: -19.0, top: -19.0, right: 19.0, bottom: 19.0 }

// In a tall window the bridges rise steeply, so a letter floats higher to be out of their way.
pub fn letter_point(lens: Lens) -> Point {
  if lens is :tall { Point { x: 6.0, y: -80.0 } } else { Point { x: 25.0, y: -66.0 } }
}

// It's as high as the letter bobs.
fn letter_patch(lens: Lens) -> Patch {
  Patch { left: -17.0, top: -18.0, right: 17.0, bottom: 20.0 }.at(letter_point(lens))
}

// A name's width, as a multiple of its type's size. It's drawn just that wide in any font.
table breadth(place: Place) -> F64 {
  :post_office => 5.3
  :cottage     => 3.7
  :windmill    => 4.2
  :lighthouse  => 5.4
  :bakery      => 3.3
  :observatory => 5.9
  :tent        => 3.7
  :grove       => 2.9
  :meadow      => 3.9
  :spring      => 3.2
}

// How an island's name is set. `shift` moves it sideways from the middle of the island.
pub data Name { place: Place, size: F64, shift: F64 = 0.0 }

pub fn Name.width(self) -> F64 { breadth(@place) * @size }

// A large name grows upward, since the letter of the island in front is just below it.
pub fn Name.baseline(self) -> F64 { min(42.0, 47.0 - 0.34 * @size) }

// A large name has a wide margin, or two that are side by side would read as one.
fn Name.patch(self) -> Patch {
  (half, top) = (@width() / 2.0 + max(2.0, 0.35 * @size - 3.0), @baseline() - @size - 2.0)
  Patch { left: @shift - half, top, right: @shift + half, bottom: 48.0 }
}

fn Name.toward(self, to: Name, share: F64) -> Name {
  Name { place: @place, size: mix(@size, to.size, share), shift: mix(@shift, to.shift, share) }
}

const usual_name = 11.5
const least_phone_name = 14.0

// A larger one would cover the building's door.
const greatest_phone_name = 32.0

// It's the size of the other words on a phone.
const phone_name_pixels = 14.0

// The least and the greatest size of a name. On a phone the greatest goes by the window's shorter
// side, and not by the stage as a badge's size does. So it falls short of `phone_name_pixels` where
// the cards leave the picture less than that side.
fn name_sizes(screen: Screen, frame: Frame) -> (F64, F64) {
  if not screen.is_compact() { return (usual_name, usual_name) }
  extent = max(frame.right - frame.left, frame.bottom - frame.top)
  wanted = phone_name_pixels * extent / screen.shorter_side()
  (least_phone_name, wanted.round().clamp(least_phone_name, greatest_phone_name))
}

// The ways to set a name at one size that leave it over its island, from the best.
fn settings(place: Place, size: F64) -> List<Name> {
  shifts = [0.0, 10.0, -10.0, 20.0, -20.0, 30.0, -30.0, 40.0, -40.0]
  shifts.map(shift => Name { place, size, shift }).filter(it => it.shift.abs() <= it.width() / 3.0)
}

// The names take turns to grow, for as long as each can stay in the frame, and keep off the others
// and what's `taken`.
fn grow(edit names: [Name], greatest: F64, islands: [Point], taken: [Patch], frame: Frame) {
  var patches = List.filled_by(names.size, i => names[i].patch().at(islands[i])) + taken
  var size = names[0].size + 1.0
  while size <= greatest {
    for i in 0..names.size {
      others = patches[..i] + patches[i + 1..]
      for name in settings(names[i].place, size) {
        patch = name.patch().at(islands[i])
        if patch.left < frame.left or patch.right > frame.right { continue }
        if patch.overlap(others) > 0.0 { continue }
        (names[i], patches[i]) = (name, patch)
        break
      }
    }

    size += 1.0
  }
}

// How large the badges are drawn. `zoom` scales the whole of one, and `initial` is the size of the
// type for its letter, before that.
pub data BadgeSize { zoom: F64, initial: F64 }

// In type of this many pixels, a capital is 9 pixels high.
const least_initial_pixels = 13.1

const usual_initial = 13.0
const greatest_initial = 19.0

// Where the picture is small, the letter first fills its circle, since that takes no more room.
fn BadgeSize.of(screen: Screen, frame: Frame) -> BadgeSize {
  (width, height) = screen.stage()
  pixel = max((frame.right - frame.left) / width, (frame.bottom - frame.top) / height)
  needed = least_initial_pixels * pixel
  zoom = max(if screen.is_compact() { 1.45 } else { 1.0 }, needed / greatest_initial)
  BadgeSize { zoom, initial: max(usual_initial, needed / zoom) }
}

fn BadgeSize.toward(self, to: BadgeSize, share: F64) -> BadgeSize {
  BadgeSize { zoom: mix(@zoom, to.zoom, share), initial: mix(@initial, to.initial, share) }
}

// A bridge's badge, as board.stet and board.css draw it, with any note of slack below it.
data Badge { shape: Ropework, outline: Patch, zoom: F64 }

fn Badge.of(sky: Sky, bridge: Size, screen: Screen, zoom: F64) -> Badge {
  (half, above, below) = match (screen.is_compact(), sky.slack(bridge) > 0) {
    (false, false) => (23.0, 13.0, 13.0)
    (false, true) => (23.0, 13.0, 29.0)
    (true, _) => (11.72, 11.72, 11.72)
  }

  Badge {
    shape: Ropework.of(sky.bridges[bridge], sky.islands, screen.lens()),
    outline: Patch {
      left: -half * zoom,
      top: -3.0 - above * zoom,
      right: half * zoom,
      bottom: -3.0 + below * zoom,
    },
    zoom,
  }
}

fn Badge.patch(self, perch: Perch) -> Patch { @outline.at(@shape.badge_point(perch)) }

// What a badge keeps off, the most important first. A cross is drawn over it, and only for a while.
data Obstacles { signs: List<Patch>, crosses: List<Patch>, scenery: List<Patch> }

fn Obstacles.cost(self, patch: Patch) -> (F64, F64, F64) {
  (patch.overlap(@signs), patch.overlap(@crosses), patch.overlap(@scenery))
}

// A large badge can sit beside its deck and still touch it, but only does so for want of room.
fn Badge.best_perch(self, obstacles: Obstacles) -> Perch {
  on_deck = @cheapest(@shape.perches(), obstacles)
  if @patch(on_deck).overlap(obstacles.signs) == 0.0 or @zoom <= 2.0 { return on_deck }
  beside = @shape.perches(sides: [0.7, -0.7, 1.0, -1.0].map(side => side * @zoom))
  @cheapest([on_deck] + beside, obstacles)
}

// The first of those that cost the least.
fn Badge.cheapest(self, perches: [Perch], obstacles: Obstacles) -> Perch {
  var best = perches[0], least = (F64.infinity(), 0.0, 0.0)
  for perch in perches {
    cost = obstacles.cost(@patch(perch))
    if cost == (0.0, 0.0, 0.0) { return perch }
    if cost < least { (best, least) = (perch, cost) }
  }

  best
}

// The badges choose in turn. If one is left with no room, they choose again with that one first.
fn perch_all(badges: [Badge], fixed: Obstacles) -> List<Perch> {
  var order = List.filled_by(badges.size, i => i)
  var best = List<Perch>(), least = (F64.infinity(), 0.0)
  for _ in badges {
    var perches = List.filled(badges.size, Perch { at: 0.0, side: 0.0 })
    var obstacles = copy fixed, total = (0.0, 0.0), crowded: Size? = none
    for turn, i in order {
      perches[i] = badges[i].best_perch(obstacles)
      patch = badges[i].patch(perches[i])
      (on_signs, on_crosses, _) = obstacles.cost(patch)
      if turn > 0 and on_signs + on_crosses > 0.0 { crowded = turn }
      total = (total.0 + on_signs, total.1 + on_crosses)
      obstacles.signs.push(patch)
    }

    if total < least { (best, least) = (perches, total) }
    first = order.remove(crowded else break)
    order.insert(0, first)
  }

  best
}

pub data Signage { names: List<Name>, perches: List<Perch>, badge_size: BadgeSize }

// The badges find room beside the smallest names, and then the names grow into what's left.
pub fn Signage.of(round: Round, screen: Screen, frame: Frame) -> Signage {
  (sky, lens) = (round.sky, screen.lens())
  islands = sky.islands.map(cell => lens.middle_of(cell))
  letters = round.waiting.map(island => letter_patch(lens).at(islands[island]))
  (least, greatest) = name_sizes(screen, frame)

  // A badge keeps off wherever a cross might appear, so it never moves from under the pointer.
  crosses = forecast.collisions(round).map(cell => cross.at(lens.middle_of(cell)))
  var obstacles = Obstacles { signs: letters, crosses, scenery: [] }
  for i, place in round.places {
    obstacles.signs.push(Name { place, size: least }.patch().at(islands[i]))
    obstacles.scenery.push(house.at(islands[i]))

    // The room that a name needs to grow halfway counts twice.
    for size in [(least + greatest) / 2.0, greatest] {
      obstacles.scenery.push(Name { place, size }.patch().at(islands[i]))
    }
  }

  badge_size = BadgeSize.of(screen, frame)
  badges = List.filled_by(sky.bridges.size, i => Badge.of(sky, i, screen, badge_size.zoom))
  perches = perch_all(badges, obstacles)
  taken = letters + List.filled_by(badges.size, i => badges[i].patch(perches[i]))
  var names = round.places.map(place => Name { place, size: least })
  grow(edit names, greatest, islands, taken, frame)
  Signage { names, perches, badge_size }
}

pub fn Signage.toward(self, next: Signage, share: F64) -> Signage {
  Signage {
    names: List.filled_by(@names.size, i => @names[i].toward(next.names[i], share)),
    perches: List.filled_by(@perches.size, i => @perches[i].toward(next.perches[i], share)),
    badge_size: @badge_size.toward(next.badge_size, share),
  }
}
