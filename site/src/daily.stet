// Makes up a level for each date, which is the same for everyone. It draws charts at random, and
// takes the first that the search finds to be worth playing.
//
// Scores and moves are saved by date, so a date's chart mustn't change. It depends on every draw
// here, and on the order in which the search tries winches. daily.tests pins it. Of an Rng's calls,
// use only those that Stet keeps the same between releases, which `chance` isn't among.
import random { Rng }
import time { Date }
import ./bookmark { Bookmark }
import ./chart
import ./grid { Cell }
import ./journal { Move, needs_at_least }
import ./levels { Level, Shift }
import ./places { Place }
import ./round { Round }
import ./sky { Sky, Winch }
import ./solver { Search }

const side = 5
const houses = 4

// The page waits for this search, so a chart that needs a longer one is passed over.
const patience = 250

const id_prefix = "daily-"

pub fn id_for(date: Date) -> Text { "{id_prefix}{date}" }

pub fn date_in(id: Str) -> Date? { Date.parse(try id.strip_prefix(id_prefix)) }

// The dates whose rounds have a saved move and aren't finished, the newest first.
pub fn under_way(bookmark: Bookmark) -> List<Date> {
  // No round that's under way is left out, and nothing else is listed.
  claim every id: Text {
    if date_in(id) is some(date) and is_under_way(bookmark.moves_in(id)) { result.has(date) }
  }

  claim every date in result {
    any id in bookmark.begun() { date_in(id) == date and is_under_way(bookmark.moves_in(id)) }
  }

  // It finds no chart, which would make a long list slow.
  claim level_for never called

  unfinished = bookmark.begun().filter(id => not is_finished_by(bookmark.moves_in(id)))
  unfinished.filter_map(date_in).sorted().reversed()
}

spec fn is_under_way(moves: [Move]) -> Bool { moves.size > 0 and not is_finished_by(moves) }

// Whether lawful moves finish a daily round. Finding its chart takes a search, so this does
// without. A daily chart has one bridge for each house, and no ring. So she has been to every house
// once she has crossed every bridge, and is home when she has crossed each an even number of times.
fn is_finished_by(moves: [Move]) -> Bool {
  for bridge in 0..houses {
    crossings = moves.count(move => move == :cross(bridge))
    if crossings == 0 or crossings % 2 == 1 { return false }
  }

  true
}

pub fn level_for(date: Date) -> Level {
  // Nobody can beat the par, on any date.
  claim needs_at_least(result.start(), result.par)
  claim 4 <= result.par <= 7

  var rng = random.new(date.year * 10_000 + date.month * 100 + date.day)
  loop {
    places = draw_places(edit rng)
    (drawing, bridges) = draw_chart(edit rng, places)
    round = chart.read(drawing, bridges) else continue
    par = par_if_worthy(round) else continue
    return Level {
      id: id_for(date),
      title: "Daily Round",
      shift: Shift.all[rng.below(Shift.all.size)],
      par,
      stamp: places[1],
      tip: "This is the round for {date}. It's the same for everyone, and there's a new one each day.",
      drawing,
      bridges,
    }
  }
}

fn draw_places(edit rng: Rng) -> List<Place> {
  [Place.post_office] + rng.sample(Place.all.filter(place => place.gets_mail), houses)
}

// Each island is tied to an earlier one. Many of these charts are tangled, and won't be read.
fn draw_chart(edit rng: Rng, places: [Place]) -> (Text, Text) {
  var squares = List.filled_by(side * side, i => Cell { x: i % side, y: i / side })
  squares.retain(is_in_view)
  cells = rng.sample(squares, places.size + 1)
  anchor = rng.below(places.size)

  var marks = Map<Cell, Text>(), bridges = List<Text>()
  marks[cells[places.size]] = "#"
  for i, place in places {
    marks[cells[i]] = if i == anchor { place.symbol.upper_ascii() } else { place.symbol }
    if i == 0 { continue }
    other = rng.below(i)
    length = grid.distance(cells[i], cells[other]) + (if rng.float() < 0.2 { 1 } else { 0 })
    (first, last) = if rng.float() < 0.5 { (i, other) } else { (other, i) }
    bridges.push("{places[first].symbol}{places[last].symbol}{length}")
  }

  rows = List.filled_by(
    side,
    y => List.filled_by(side, x => marks.get(Cell { x, y }) else ".").join(" "),
  )
  (rows.join("\n"), bridges.join(" "))
}

// Islands in the corners would make the picture small.
fn is_in_view(cell: Cell) -> Bool { grid.distance(cell, Cell { x: side / 2, y: side / 2 }) <= 3 }

// A round is worth playing if it takes a few winches, of several bridges, and some of them tow.
fn par_if_worthy(round: Round) -> Int? {
  claim if result is some(par) { needs_at_least(round, par) and 4 <= par <= 7 }

  if round.sky.bridges.any(bridge => bridge.length > 4) { return none }
  var search = Search(round)
  search.advance(patience)
  some(:solved(winches)) = search.outcome else return none
  variety = Set.of(winches.map(winch => winch.shorten)).size
  if 4 <= winches.size <= 7 and variety >= 3 and tows_in(round.sky, winches) >= 2 {
    winches.size
  } else {
    none
  }
}

fn tows_in(start: Sky, winches: [Winch]) -> Int {
  var sky = copy start, tows = 0
  for winch in winches {
    if sky.pull(winch).moving.count(is_moving => is_moving) > 1 { tows += 1 }
    sky.winch(winch) catch _ { panic("the search gave a winch that's refused") }
  }

  tows
}
