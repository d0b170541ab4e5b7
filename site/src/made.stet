// The rounds that players have made, and the shelf that they're kept on.
import json { Json }
import time { Date }
import ./chart
import ./daily
import ./levels { Level, Shift, levels }
import ./sketch { Sketch }

pub const shift = Shift.noon
const id_prefix = "made-"

// The sketch is as a copied link has it. The par is kept, since working it out takes a search.
pub data Made { sketch: Sketch, par: Int }
Made is Json

// Moves and results are saved by this, so it has the whole chart in it, and not the title.
pub fn Made.id(self) -> Text { "{id_prefix}{@sketch.chart}&{@sketch.bridges}" }

// Two made rounds share their moves and result just when they have the same chart and bridges.
pub proof fn ids_tell_rounds_apart(a: Made, b: Made) {
  require a.level() is not none and b.level() is not none
  claim (a.id() == b.id())
    == (a.sketch.chart == b.sketch.chart and a.sketch.bridges == b.sketch.bridges)
}

// None shares them with a numbered round or a daily one.
pub proof fn ids_are_no_other_rounds(made: Made, date: Date) {
  claim made.id() != daily.id_for(date) and every level in levels { level.id != made.id() }
}

// So no shelf has one of those for an update to change.
pub proof fn only_made_rounds_are_shelved(shelf: Shelf, date: Date) {
  claim shelf.find(daily.id_for(date)) is none
  claim every level in levels { shelf.find(level.id) is none }
}

pub fn is_made(level: Level) -> Bool { level.id.starts_with(id_prefix) }

// Returns none if what was saved isn't a round.
pub fn Made.level(self) -> Level? {
  // What's played is the round that the par was worked out for.
  claim if result is some(level) {
    level.id == @id()
      and level.par == @par
      and chart.read(level.drawing, level.bridges) == @sketch.start()
  }

  draft = try @sketch.draft()
  if not draft.places.has(:post_office) { return none }
  Level {
    id: @id(),
    title: @sketch.title,
    shift,
    par: @par,
    stamp: try draft.places.first_where(place => place.gets_mail),
    tip: "This round was made by hand. Deliver every letter, and come home.",
    drawing: @sketch.drawing(),
    bridges: @sketch.bridge_list(),
  }
}

// The rounds are in the order that they were added. An update changes a round's id, so `successors`
// leads from each earlier id to the present one, for the other tabs that were playing it.
// `updates` counts those that have been made from or to each id.
pub type Shelf {
  pub readonly rounds: List<Made> = [],
  successors: Map<Text, Text> = Map(),
  updates: Map<Text, Int> = Map(),
}

pub Shelf is Json

pub fn Shelf.new() -> Shelf { Shelf {} }

pub fn Shelf.find(self, id: Str) -> Made? { @rounds.first_where(it => it.id() == id) }

// The round with this id, or else the one that it was updated to.
pub fn Shelf.latest(self, id: Str) -> Made? {
  if @find(id) is some(found) { found } else { @find(try @successors.get(id)) }
}

// A round as it was on the shelf when a question was put about it. The count tells it from one
// that has been updated and looks the same.
pub data Snapshot { id: Text, round: Made, updates: Int }

pub fn Shelf.snapshot(self, id: Str) -> Snapshot? {
  Snapshot { id, round: try @find(id), updates: @updates.get(id) else 0 }
}

// A round that's there already keeps its place, and takes the new title.
pub fn Shelf.add(edit self, made: Made) {
  claim @find(made.id()) == made
  claim every other: Text { other == made.id() or @find(other) == (old self).find(other) }
  claim @rounds.size == old @rounds.size + (if (old self).find(made.id()) is none { 1 } else { 0 })

  match @rounds.find_where(it => it.id() == made.id()) {
    some(place) => @rounds[place] = made
    none => @rounds.push(made)
  }
}

// Returns false if the round is no longer as it was seen.
pub fn Shelf.remove(edit self, seen: Snapshot) -> Bool {
  claim result == ((old self).snapshot(seen.id) == seen)
  claim if result { (old self).find(seen.id) == seen.round } else { identical(self, old self) }
  claim if result { @find(seen.id) is none and @latest(seen.id) is none }
  claim every other: Text { other == seen.id or @find(other) == (old self).find(other) }

  id = seen.id
  if @snapshot(id) != seen { return false }
  @rounds.retain(it => it.id() != id)
  @successors.retain((earlier, later) => earlier != id and later != id)
  @updates.retain((other, _) => other != id)
  true
}

// Puts a new version in a round's place. If that version is on the shelf already, the two become
// one. Returns false if the round is no longer as it was seen.
pub fn Shelf.update(edit self, seen: Snapshot, made: Made) -> Bool {
  claim result == ((old self).snapshot(seen.id) == seen)
  claim if result { (old self).find(seen.id) == seen.round } else { identical(self, old self) }

  // A yes to a question that's still open about either version will do nothing.
  claim if result {
    @snapshot(seen.id) != seen and @snapshot(made.id()) != (old self).snapshot(made.id())
  }

  claim if result {
    @find(made.id()) == made
      and @latest(seen.id) == made
      and (seen.id == made.id() or @find(seen.id) is none)
  }

  claim every other: Text {
    other == seen.id or other == made.id() or @find(other) == (old self).find(other)
  }

  // The shelf gets no longer, and the round has the same neighbors on each side.
  claim @rounds.size <= old @rounds.size
  claim if result and (old @rounds).find_where(it => it.id() == seen.id) is some(place) {
    @rounds
      == others((old @rounds)[..place], seen.id, made)
        + [made]
        + others((old @rounds)[place + 1..], seen.id, made)
  }

  id = seen.id
  if @snapshot(id) != seen { return false }
  place = @rounds.find_where(it => it.id() == id) else panic("it was just found")
  @rounds =
    without(@rounds[..place], id, made.id()) + [made] + without(@rounds[place + 1..], id, made.id())
  for earlier in @successors.keys() {
    if @successors.get(earlier) == id { @successors[earlier] = made.id() }
  }

  @successors[id] = made.id()
  @updates.get_or_insert(id, 0) += 1
  @updates.get_or_insert(made.id(), 0) += 1
  true
}

fn without(rounds: [Made], id: Str, other_id: Str) -> List<Made> {
  rounds.filter(it => it.id() != id and it.id() != other_id)
}

// This is the claim's own, so that a slip in `without` can't change both.
spec fn others(rounds: [Made], id: Str, made: Made) -> [Made] {
  rounds.filter(it => it.id() != id and it.id() != made.id())
}
