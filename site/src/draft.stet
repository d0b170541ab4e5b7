// A round that's being made, and the edits that the workshop allows. It may not be playable yet.
import ./grid { Cell }
import ./places { Place }
import ./rigging { Bridge, footprint }
import ./sky { Sky }

pub const side = 7
pub const most_bridges = 7
pub const longest_bridge = 9

// Its Sky already rules out a collision and an overstretched bridge.
pub type Draft { pub readonly sky: Sky, pub readonly places: List<Place> }
  claim @places.size == @sky.islands.size
  // Everything is on the grid of 7 by 7.
  claim every cell in @sky.islands { 0 <= cell.x < 7 and 0 <= cell.y < 7 }
  claim every cell in @sky.rocks { 0 <= cell.x < 7 and 0 <= cell.y < 7 }
  // Each place is used once at most.
  claim every later, place in @places {
    every earlier in 0..later { @places[earlier] != place }
  }
  // There are up to seven bridges, of up to 9 lengths, and one at most between two islands.
  claim @sky.bridges.size <= 7 and every bridge in @sky.bridges { bridge.length <= 9 }
  claim every later, bridge in @sky.bridges {
    every other in @sky.bridges[..later] {
      (other.first, other.last) != (bridge.first, bridge.last)
        and (other.first, other.last) != (bridge.last, bridge.first)
    }
  }

pub type Thing = island(Size) | rock(Size) | bridge(Size)

// What a draft is made of, with no rules to keep.
pub data Parts {
  places: List<Place> = [],
  islands: List<Cell> = [],
  anchors: List<Size> = [],
  rocks: List<Cell> = [],
  bridges: List<Bridge> = [],
}

pub fn Parts.of(sky: Sky, places: [Place]) -> Parts {
  Parts {
    places,
    islands: sky.islands,
    anchors: sky.anchors,
    rocks: sky.rocks,
    bridges: sky.bridges,
  }
}

pub fn Draft.parts(self) -> Parts { Parts.of(@sky, @places) }

pub fn Parts.things_at(self, cell: Cell) -> List<Thing> {
  var things = List<Thing>()
  for i, there in @islands {
    if there == cell { things.push(:island(i)) }
  }

  for i, there in @rocks {
    if there == cell { things.push(:rock(i)) }
  }

  for i, it in @bridges {
    if grid.between(@islands[it.first], @islands[it.last]).has(cell) { things.push(:bridge(i)) }
  }

  things
}

pub type Objection =
  | off_the_grid
  | used_twice(Place)
  | too_many_bridges
  | loose_end
  | tied_twice(earlier: Size)
  | too_long(bridge: Size, length: Int)
  | overstretched(bridge: Size, span: Int)
  | collision(at: Cell, among: Parts)

pub fn is_on_grid(cell: Cell) -> Bool { 0 <= cell.x < side and 0 <= cell.y < side }

// Every draft is made here, whether it comes from an edit, a link or a round that's copied.
pub fn Draft.of(parts: Parts) -> Draft fails Objection {
  claim if succeeds { result.parts() == parts }

  Parts { places, islands, anchors, rocks, bridges } = parts
  if places.size != islands.size { panic("each island needs a place") }
  if not (islands.all(is_on_grid) and rocks.all(is_on_grid)) { fail Objection.off_the_grid }
  for i, place in places {
    if places[..i].has(place) { fail Objection.used_twice(place) }
  }

  if bridges.size > most_bridges { fail Objection.too_many_bridges }
  for i, bridge in bridges {
    if not bridge.is_tied(islands.size) { fail Objection.loose_end }
    twin = bridges[..i].find_where(it => it.touches(bridge.first) and it.touches(bridge.last))
    if twin is some(earlier) { fail Objection.tied_twice(earlier) }
    if bridge.length > longest_bridge { fail Objection.too_long(i, bridge.length) }
    span = bridge.span(islands)
    if bridge.length < span { fail Objection.overstretched(i, span) }
  }

  if grid.first_repeat(footprint(islands, rocks, bridges)) is some(cell) {
    fail Objection.collision(cell, parts)
  }

  Draft { sky: Sky.of(islands, anchors, rocks, bridges) else panic("a rule was missed"), places }
}

pub fn Draft.new() -> Draft {
  Draft.of(Parts {}) catch _ { panic("an empty draft was refused") }
}

// Islands, rocks and bridges are known by their places in the draft's lists.
pub type Edit =
  | add_island(Place, at: Cell)
  | add_rock(at: Cell)
  | move_island(Size, to: Cell)
  | move_rock(Size, to: Cell)
  | toggle_anchor(island: Size)
  | tie(first: Size, last: Size)
  | set_length(bridge: Size, length: Int)
  | swap_ends(bridge: Size)
  | remove(Thing)

// The draft itself is only read, so an edit that's refused can't have changed any of it.
pub fn Draft.after(self, change: Edit) -> Draft fails Objection {
  // A new bridge comes last, and is taut.
  claim if succeeds and change is :tie(first, last) {
    length = grid.distance(@sky.islands[first], @sky.islands[last])
    result.sky.bridges == @sky.bridges + [Bridge { first, last, length }]
      and result.sky.islands == @sky.islands
  }

  // When an island moves, no other does, and every bridge keeps its ends and its slack.
  claim if succeeds and change is :move_island(island, cell) {
    result.sky.islands == @sky.islands.with_item_at(island, cell)
      and result.sky.bridges.size == @sky.bridges.size
      and every i, was in @sky.bridges {
        now = result.sky.bridges[i]
        (now.first, now.last) == (was.first, was.last)
          and now.length - now.span(result.sky.islands) == was.length - was.span(@sky.islands)
      }
  }

  var parts = @parts()
  match change {
    :add_island(place, cell) => {
      parts.places.push(place)
      parts.islands.push(cell)
    }
    :add_rock(cell) => parts.rocks.push(cell)
    :move_island(island, cell) => parts.move_island(island, cell)
    :move_rock(rock, cell) => parts.rocks[rock] = cell
    :toggle_anchor(island) => if parts.anchors.has(island) {
      parts.anchors.retain(other => other != island)
    } else {
      parts.anchors.push(island)
    }
    :tie(first, last) => {
      length = grid.distance(parts.islands[first], parts.islands[last])
      parts.bridges.push(Bridge { first, last, length })
    }
    :set_length(bridge, length) => parts.bridges[bridge].length = length
    :swap_ends(bridge) => {
      Bridge { first, last, length } = @sky.bridges[bridge]
      parts.bridges[bridge] = Bridge { first: last, last: first, length }
    }
    :remove(:island(island)) => parts.remove_island(island)
    :remove(:rock(rock)) => _ = parts.rocks.remove(rock)
    :remove(:bridge(bridge)) => _ = parts.bridges.remove(bridge)
  }

  Draft.of(parts)
}

// Each bridge keeps its slack.
fn Parts.move_island(edit self, island: Size, cell: Cell) {
  before = copy @islands
  @islands[island] = cell
  @bridges =
    @bridges.map(it => Bridge { ..it, length: it.length - it.span(before) + it.span(@islands) })
}

// Its bridges go with it.
fn Parts.remove_island(edit self, gone: Size) {
  _ = @places.remove(gone)
  _ = @islands.remove(gone)
  @anchors = @anchors.filter(island => island != gone).map(island => closed_up(island, gone))
  @bridges = @bridges
    .filter(it => not it.touches(gone))
    .map(it => Bridge { ..it, first: closed_up(it.first, gone), last: closed_up(it.last, gone) })
}

fn closed_up(island: Size, gone: Size) -> Size {
  if island > gone { island - 1 } else { island }
}
