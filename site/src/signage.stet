// Finds room in the picture for the things that have to be read: the letters, the islands' names
// and the bridges' labels.
import ./forecast
import ./perspective { Lens, Point }
import ./places { Place }
import ./ropework { Perch, Ropework }
import ./round { Round }
import ./sky { Sky }

// The part of the picture that something takes up.
pub data Patch { left: F64, top: F64, right: F64, bottom: F64 }

fn Patch.at(self, point: Point) -> Patch {
  Patch {
    left: @left + point.x,
    top: @top + point.y,
    right: @right + point.x,
    bottom: @bottom + point.y,
  }
}

fn Patch.overlap(self, others: [Patch]) -> F64 {
  var area = 0.0
  for other in others {
    width = min(@right, other.right) - max(@left, other.left)
    height = min(@bottom, other.bottom) - max(@top, other.top)
    if width > 0.0 and height > 0.0 { area += width * height }
  }

  area
}

// A building, with the carrier at its door, or a red cross if it's anchored.
const house = Patch { left: -26.0, top: -50.0, right: 26.0, bottom: 19.0 }

const cross = Patch { left: -19.0, top: -19.0, right: 19.0, bottom: 19.0 }

// In a tall window the bridges rise steeply, so a letter floats higher to be out of their way.
pub fn letter_point(lens: Lens) -> Point {
  if lens is :tall { Point { x: 6.0, y: -80.0 } } else { Point { x: 25.0, y: -66.0 } }
}

// It's as high as the letter bobs.
fn letter_patch(lens: Lens) -> Patch {
  Patch { left: -17.0, top: -18.0, right: 17.0, bottom: 20.0 }.at(letter_point(lens))
}

// A name's width, as a multiple of its type's size. It's drawn just that wide in any font.
table breadth(place: Place) -> F64 {
  :post_office => 5.3
  :cottage     => 3.7
  :windmill    => 4.2
  :lighthouse  => 5.4
  :bakery      => 3.3
  :observatory => 5.9
  :tent        => 3.7
  :grove       => 2.9
  :meadow      => 3.9
  :spring      => 3.2
}

// How an island's name is set. It's measured from the middle of the island.
pub data Name { place: Place, size: F64 }

pub fn Name.width(self) -> F64 { breadth(@place) * @size }

pub fn Name.baseline(self) -> F64 { 42.0 }

fn Name.patch(self) -> Patch {
  half = @width() / 2.0 + 2.0
  Patch { left: -half, top: @baseline() - @size - 2.0, right: half, bottom: 48.0 }
}

// A bridge's label, as board.stet and board.css draw it, with any note of slack below it.
data Label { shape: Ropework, outline: Patch }

fn Label.of(sky: Sky, bridge: Size, lens: Lens, is_compact: Bool) -> Label {
  (half, top, bottom) = match (is_compact, sky.slack(bridge) > 0) {
    (false, false) => (23.0, -16.0, 10.0)
    (false, true) => (23.0, -16.0, 26.0)
    (true, false) => (17.0, -20.0, 14.0)
    (true, true) => (24.0, -20.0, 32.0)
  }

  Label {
    shape: Ropework.of(sky.bridges[bridge], sky.islands, lens),
    outline: Patch { left: -half, top, right: half, bottom },
  }
}

fn Label.patch(self, perch: Perch) -> Patch { @outline.at(@shape.label_point(perch)) }

// What a label keeps off, the most important first. A cross is drawn over it, and only for a while.
data Obstacles { signs: List<Patch>, crosses: List<Patch>, scenery: List<Patch> }

fn Obstacles.cost(self, patch: Patch) -> (F64, F64, F64) {
  (patch.overlap(@signs), patch.overlap(@crosses), patch.overlap(@scenery))
}

// The first of those that cost the least.
fn Label.best_perch(self, obstacles: Obstacles) -> Perch {
  perches = @shape.perches()
  var best = perches[0], least = (F64.infinity(), 0.0, 0.0)
  for perch in perches {
    cost = obstacles.cost(@patch(perch))
    if cost == (0.0, 0.0, 0.0) { return perch }
    if cost < least { (best, least) = (perch, cost) }
  }

  best
}

// The labels choose in turn. If one is left with no room, they choose again with that one first.
fn perch_all(labels: [Label], fixed: Obstacles) -> List<Perch> {
  var order = List.filled_by(labels.size, i => i)
  var best = List<Perch>(), least = (F64.infinity(), 0.0)
  for _ in labels {
    var perches = List.filled(labels.size, Perch { at: 0.0, side: 0.0 })
    var obstacles = copy fixed, total = (0.0, 0.0), crowded: Size? = none
    for turn, i in order {
      perches[i] = labels[i].best_perch(obstacles)
      patch = labels[i].patch(perches[i])
      (on_signs, on_crosses, _) = obstacles.cost(patch)
      if turn > 0 and on_signs + on_crosses > 0.0 { crowded = turn }
      total = (total.0 + on_signs, total.1 + on_crosses)
      obstacles.signs.push(patch)
    }

    if total < least { (best, least) = (perches, total) }
    first = order.remove(crowded else break)
    order.insert(0, first)
  }

  best
}

pub data Signage { names: List<Name>, perches: List<Perch> }

pub fn Signage.of(round: Round, lens: Lens, is_compact: Bool) -> Signage {
  sky = round.sky
  islands = sky.islands.map(cell => lens.middle_of(cell))
  names = round.places.map(place => Name { place, size: if is_compact { 14.0 } else { 11.5 } })

  var signs = round.waiting.map(island => letter_patch(lens).at(islands[island]))
  for i, name in names { signs.push(name.patch().at(islands[i])) }

  // A label keeps off wherever a cross might appear, so it never moves from under the pointer.
  crosses = forecast.collisions(round).map(cell => cross.at(lens.middle_of(cell)))
  scenery = islands.map(point => house.at(point))
  labels = List.filled_by(sky.bridges.size, i => Label.of(sky, i, lens, is_compact))
  Signage { names, perches: perch_all(labels, Obstacles { signs, crosses, scenery }) }
}

pub fn Signage.toward(self, next: Signage, share: F64) -> Signage {
  Signage {
    names: @names,
    perches: List.filled_by(@perches.size, i => @perches[i].toward(next.perches[i], share)),
  }
}
