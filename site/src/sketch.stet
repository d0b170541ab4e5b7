// A draft in writing, as a link has it. Drafts and made rounds are saved this way too, so whatever
// is read goes through the same rules.
import json { Json }
import unicode
import url
import ./chart
import ./draft { Draft, Parts, side }
import ./grid { Cell }
import ./round { Round }

const longest_title = 24

pub data Sketch { chart: Text, bridges: Text, title: Text }
Sketch is Json

// The whole grid, with each thing where its maker put it, and the title as it was typed.
pub fn Sketch.of(draft: Draft, title: Str) -> Sketch {
  Sketch {
    chart: chart_of(draft, Cell { x: 0, y: 0 }, Cell { x: side - 1, y: side - 1 }),
    bridges: bridges_of(draft),
    title: cut_title(title),
  }
}

// What a copied link has. It's the same wherever on the grid the round was made.
pub fn Sketch.for_link(draft: Draft, title: Str) -> Sketch {
  cells = draft.sky.islands + draft.sky.rocks
  (xs, ys) = (cells.map(cell => cell.x), cells.map(cell => cell.y))
  low = Cell { x: xs.min() else 0, y: ys.min() else 0 }
  high = Cell { x: xs.max() else 0, y: ys.max() else 0 }
  tidy = unicode.trim(cut_title(unicode.trim(title)))
  Sketch {
    chart: chart_of(draft, low, high),
    bridges: bridges_of(draft),
    title: if tidy.is_empty() { "Home-made Round" } else { tidy },
  }
}

pub fn cut_title(title: Str) -> Str {
  var count = 0
  for (at, _) in unicode.char_indices(title) {
    if count == longest_title { return title.first_bytes(at) }
    count += 1
  }

  title
}

fn chart_of(draft: Draft, low: Cell, high: Cell) -> Text {
  var rows = List<Text>()
  for y in low.y..=high.y {
    var row = ""
    for x in low.x..=high.x { row.add(mark_at(draft, Cell { x, y })) }
    rows.push(row)
  }

  rows.join("/")
}

fn mark_at(draft: Draft, cell: Cell) -> Text {
  if draft.sky.rocks.has(cell) { return "x" }
  island = draft.sky.islands.find(cell) else return "."
  symbol = draft.places[island].symbol
  if draft.sky.anchors.has(island) { symbol.upper_ascii() } else { symbol }
}

fn bridges_of(draft: Draft) -> Text {
  places = draft.places
  draft.sky.bridges
    .map(it => "{places[it.first].symbol}{places[it.last].symbol}{it.length}")
    .join(",")
}

// Returns none if it's malformed, or breaks a rule of the workshop.
pub fn Sketch.draft(self) -> Draft? {
  if not (is_grid(@chart) and is_bridge_list(@bridges)) { return none }
  (sky, places) = try chart.read_sky(@drawing(), @bridge_list())
  Draft.of(Parts.of(sky, places)) catch _ { return none }
}

// The round as it's played. It's none unless the chart has a Post Office.
pub fn Sketch.start(self) -> Round? { chart.read(@drawing(), @bridge_list()) }

fn is_grid(text: Str) -> Bool {
  rows = text.split('/').list()
  rows.size <= side
    and rows.all(row => 1 <= row.size <= side and row.size == rows[0].size)
    and text.bytes.all(mark => mark is 'a'..='z' | 'A'..='Z' | '.' | '/')
}

fn is_bridge_list(text: Str) -> Bool {
  text.is_empty() or text.split(',').all(word => word.bytes is ['a'..='z', 'a'..='z', '1'..='9'])
}

// These two are in the form that chart.stet reads.
pub fn Sketch.drawing(self) -> Text {
  var drawing = ""
  for mark in @chart.chars { drawing.add("{mark} ") }
  drawing.replace("x", "#").replace("/", "\n")
}

pub fn Sketch.bridge_list(self) -> Text { @bridges.replace(",", " ") }

// What a link adds to the page's address, after the "?".
pub fn Sketch.query(self) -> Text {
  "chart={@chart}&bridges={@bridges}&title={@title.percent_encode()}"
}

pub fn is_link(query: Str) -> Bool {
  url.find_param(query, "chart") is not none or url.find_param(query, "bridges") is not none
}

// The round in a link, as a copied link would have it, or none if the link is damaged.
pub fn Sketch.in_link(query: Str) -> Sketch? {
  given = Sketch {
    chart: try url.find_param(query, "chart"),
    bridges: try url.find_param(query, "bridges"),
    title: url.find_param(query, "title") else "",
  }

  Sketch.for_link(try given.draft(), given.title)
}
