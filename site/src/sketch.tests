import random
import time
import ./daily
import ./levels { levels }
import ./samples { random_edit }

fn copied(query: Str) -> Text? { Sketch.in_link(query)?.query() }

test "a copied link has no empty edges, and none of the other parameters" {
  expect copied("chart=...../.p.c./...../...w.&bridges=pc2,cw3&title=Again&par=1")
    == "chart=p.c/.../..w&bridges=pc2,cw3&title=Again"
  expect copied("bridges=pc2%2Ccw3&from=x&chart=p.c%2F...%2F..W&title=Home+Run")
    == "chart=p.c/.../..W&bridges=pc2,cw3&title=Home%20Run"
  expect copied("chart=..../.p.c/..../x...&bridges=")
    == "chart=.p.c/..../x...&bridges=&title=Home-made%20Round"
}

test "a link that's malformed or breaks a rule isn't read" {
  query = each(
    "chart=pxc&bridges=pc2",
    "chart=p.c&bridges=pc1",
    "chart=pc&bridges=pc1,cp1",
    "chart=p......c&bridges=pc7",
    "chart=p.c/..&bridges=pc2",
    "chart=p.c&bridges=pw2",
    "chart=p.c&bridges=pc99999999999999999999",
    "chart=p.c&bridges=pc10",
    "chart=p.c&bridges=pc02",
    "chart=p.c&bridges=PC2",
    "chart=p.c&bridges=pc2,",
    "chart=p.c&bridges=pp2",
    "chart=p.c",
    "bridges=pc2",
    "chart=&bridges=",
    "chart=p.c/&bridges=pc2",
    "chart=p.cX&bridges=pc2",
    "chart=p.c%23&bridges=pc2",
    "chart=p+c&bridges=pc2",
    "chart=p.cC&bridges=pc2",
    "chart=p.c%C3%A9&bridges=pc2",
    "chart=p/c/././././././.&bridges=pc1",
    "chart=pcx&bridges=pc1,cx1",
    "chart=.w./p.c/.l.&bridges=pc2,wl2",
    "chart=pcw/lbo/tgm&bridges=pc1,cw1,lb1,bo1,tg1,gm1,pl1,lt1",
  )
  expect is_link(query) and Sketch.in_link(query) is none
}

test "an address with no chart or bridges isn't a link" {
  expect not is_link(each("", "title=Tea", "from=chart"))
}

fn title_from(given: Str) -> Text? {
  Sketch.in_link("chart=p.c&bridges=pc2&title={given.percent_encode()}")?.title
}

test "a title is cut at 24 characters, and a blank one is replaced" {
  expect title_from("<b>Tea & Cake?#+%") == "<b>Tea & Cake?#+%"
  expect title_from("abcdefghijklmnopqrstuvwxyz") == "abcdefghijklmnopqrstuvwx"
  expect title_from("🎈é".repeat(13)) == "🎈é".repeat(12)
  expect title_from("  abcdefghijklmnopqrstuvw yz") == "abcdefghijklmnopqrstuvw"
  expect title_from(each("", "  ", "\t\u{3000}")) == "Home-made Round"
}

test "any title comes back from its link as it was copied" (title: Text) {
  sketch = Sketch.for_link(Draft(), title)
  expect Sketch.in_link(sketch.query()) == sketch and 1 <= sketch.title.char_count() <= 24
}

// All that there is to a draft, with its squares counted from `origin`, and its bridges in order.
fn facts(draft: Draft, origin: Cell) -> (Set<Text>, List<Text>) {
  (sky, places) = (draft.sky, draft.places)
  var things = Set.of(sky.rocks.map(it => "rock {it.x - origin.x} {it.y - origin.y}"))
  for i, it in sky.islands {
    things.add("{places[i].title} {it.x - origin.x} {it.y - origin.y} {sky.anchors.has(i)}")
  }

  (things, sky.bridges.map(it => "{places[it.first].title} {places[it.last].title} {it.length}"))
}

const top_left = Cell { x: 0, y: 0 }

fn expect_to_read_back(draft: Draft) {
  saved = Sketch.of(draft, "").draft() else panic("it wasn't read")
  expect facts(saved, top_left) == facts(draft, top_left)

  var origin = Cell { x: side, y: side }
  for it in draft.sky.islands + draft.sky.rocks {
    origin = Cell { x: min(origin.x, it.x), y: min(origin.y, it.y) }
  }

  sketch = Sketch.for_link(draft, "Tea")
  expect Sketch.in_link(sketch.query()) == sketch
  expect facts(sketch.draft() else panic("it wasn't read"), top_left) == facts(draft, origin)
}

test "any draft comes back whole from its link, and from being saved" {
  var rng = random.new(each(0..30)), draft = Draft()
  for _ in 0..300 {
    expect_to_read_back(draft)
    draft = draft.after(random_edit(draft, edit rng)) catch _ { continue }
  }
}

test "the twenty rounds and the daily rounds all fit the workshop" {
  first = time.Date.parse("2027-01-01") else panic("no such day")
  days = List.filled_by(30, i => daily.level_for(first.plus_days(i) else panic("no such day")))
  for level in levels + days {
    expect_to_read_back(Draft.of(Parts.of(level.start().sky, level.start().places)))
  }
}

test "a link with any few characters changed is refused, or is read as it's written" {
  marks = "pcwlgtPCWxX...///,,0123999# \n%&=+-".bytes
  var rng = random.new(each(0..10)), read = 0
  for _ in 0..1000 {
    var bytes = concat(["chart=.tl.W/p..x./g...x&bridges=pt3,lt2,lw3,gp1"])
    for _ in 0..1 + rng.below(3) {
      at = 6 + rng.below(bytes.size - 6)
      if rng.below(4) > 0 { _ = bytes.remove(at) }
      if rng.below(4) > 0 { bytes.insert(at, marks[rng.below(marks.size)]) }
    }

    query = bytes.utf8_lossy()
    sketch = Sketch.in_link(query) else continue
    expect url.find_param(query, "bridges") == sketch.bridges
    expect Sketch.in_link(sketch.query()) == sketch
    read += 1
  }

  expect read > 10
}

test "any text at all can be given as a chart or as bridges" (chart_text: Text, bridges: Text) {
  _ = Sketch { chart: chart_text, bridges, title: "" }.draft()
  _ = Sketch { chart: "p.c", bridges, title: "" }.draft()
}
