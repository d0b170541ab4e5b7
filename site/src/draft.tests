import random
import ./samples { random_edit }

fn at(x: Int, y: Int) -> Cell { Cell { x, y } }

fn drafted(changes: [Edit]) -> Draft {
  var draft = Draft()
  for change in changes {
    draft = draft.after(change) catch _ { panic("an edit was refused") }
  }

  draft
}

fn home_run() -> Draft {
  drafted([
    :add_island(:post_office, at(1, 1)), :add_island(:cottage, at(3, 1)), :tie(0, 1),
    :add_island(:windmill, at(3, 3)), :tie(1, 2), :set_length(1, 3),
  ])
}

test "a bridge starts taut, keeps its slack, and goes with its island" {
  expect home_run().sky.bridges.map(it => it.length) == [2, 3]
  expect home_run().after(:move_island(2, at(5, 3))).sky.bridges.map(it => it.length) == [2, 5]
  expect home_run().after(:remove(:island(0))).sky.bridges
    == [Bridge { first: 0, last: 1, length: 3 }]
}

test "an edit that breaks a rule is refused, with the rule that it breaks" {
  draft = home_run()
  expect draft.after(:add_rock(at(2, 1))) fails :collision(Cell { x: 2, y: 1 }, _)
  expect draft.after(:move_island(0, at(3, 1))) fails :collision(Cell { x: 3, y: 1 }, _)
  expect draft.after(:add_rock(each(at(7, 0), at(0, 7), at(-1, 0)))) fails :off_the_grid
  expect draft.after(:add_island(:cottage, at(0, 0))) fails :used_twice(:cottage)
  expect draft.after(:set_length(0, 1)) fails :overstretched(0, 2)
  expect draft.after(:set_length(1, 10)) fails :too_long(1, 10)
  expect draft.after(:set_length(1, 9)).after(:move_island(2, at(3, 4))) fails :too_long(1, 10)
  expect draft.after(:tie(1, 0)) fails :tied_twice(0)
  expect draft.after(:tie(1, 1)) fails :loose_end
}

// A plain model, from the rules in README.md. It knows islands by their places, and keeps slack.
data Tie { first: Place, last: Place, slack: Int }

data Model {
  islands: Map<Place, Cell> = Map(),
  anchored: Set<Place> = Set(),
  rocks: List<Cell> = [],
  ties: List<Tie> = [],
}

fn Model.of(draft: Draft) -> Model {
  (sky, places) = (draft.sky, draft.places)
  var model = Model { anchored: Set.of(sky.anchors.map(i => places[i])), rocks: sky.rocks }
  for i, place in places { model.islands[place] = sky.islands[i] }
  for i, it in sky.bridges {
    model.ties.push(Tie { first: places[it.first], last: places[it.last], slack: sky.slack(i) })
  }

  model
}

// The squares that it steps on, along the row and then the column, up to the far island's own.
fn Model.path(self, tie: Tie) -> List<Cell> {
  var here = @islands.get(tie.first) else panic("it has no first end"), path = List<Cell>()
  end = @islands.get(tie.last) else panic("it has no last end")
  while here != end {
    if here.x != end.x {
      here.x += (end.x - here.x).clamp(-1, 1)
    } else {
      here.y += (end.y - here.y).clamp(-1, 1)
    }

    path.push(here)
  }

  path
}

fn Model.is_lawful(self) -> Bool {
  var taken = @islands.values() + @rocks
  for tie in @ties {
    path = @path(tie)
    twins = @ties.count(it => Set.of([it.first, it.last]) == Set.of([tie.first, tie.last]))
    if path.is_empty() or twins > 1 or tie.slack < 0 or path.size + tie.slack > 9 { return false }
    taken.extend(path[..path.size - 1])
  }

  @ties.size <= 7 and Set.of(taken).size == taken.size
}

fn Model.after(self, change: Edit, places: [Place]) -> Model? {
  var next = copy self
  match change {
    :add_island(place, _) if @islands.has(place) => return none
    :add_island(place, cell) => next.islands[place] = cell
    :add_rock(cell) => next.rocks.push(cell)
    :move_island(i, cell) => next.islands[places[i]] = cell
    :move_rock(i, cell) => next.rocks[i] = cell
    :toggle_anchor(i) if @anchored.has(places[i]) => _ = next.anchored.swap_remove(places[i])
    :toggle_anchor(i) => next.anchored.add(places[i])
    :tie(a, b) => next.ties.push(Tie { first: places[a], last: places[b], slack: 0 })
    :set_length(i, length) => next.ties[i].slack = length - @path(@ties[i]).size
    :swap_ends(i) => next.ties[i] = Tie { ..@ties[i], first: @ties[i].last, last: @ties[i].first }
    :remove(:rock(i)) => _ = next.rocks.remove(i)
    :remove(:bridge(i)) => _ = next.ties.remove(i)
    :remove(:island(i)) => {
      _ = next.islands.swap_remove(places[i])
      _ = next.anchored.swap_remove(places[i])
      next.ties.retain(tie => tie.first != places[i] and tie.last != places[i])
    }
  }

  if next.is_lawful() { next } else { none }
}

test "every edit is made or refused just as a plain model says" {
  var fullest = 0
  for seed in 0..40 {
    var rng = random.new(seed), draft = Draft()
    for _ in 0..400 {
      change = random_edit(draft, edit rng)
      expected = Model.of(draft).after(change, draft.places)
      draft = draft.after(change) catch _ {
        expect expected is none
        continue
      }

      expect Model.of(draft) == expected
      fullest = max(fullest, draft.sky.bridges.size)
    }
  }

  expect fullest == 7
}
