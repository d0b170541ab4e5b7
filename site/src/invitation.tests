import random { Rng }
import test_tabs { becomes_true, css, open_blank_tab, open_tab, wait }
import ./helpers {
  LittlePatience, all_that_is_saved, answer, begin_gift, choose_each, finish_home_run, follow_hints,
  follow_link, go_to_round, heading, home_run, lengths, link_notice, move_rope, open_link,
  open_round, open_with, open_workshop, shelf, shelf_now, tally, tea, tea_and_cake, verdict_in,
}
import ./hints { Patience }
import ./levels { levels }
import ./playback { verdict_on }
import ./samples { random_draft }

with test_tabs

const too_hard =
  "/?chart=bp...../O....../.l...../......./x....cx/..t.ws.&bridges=pc8,pb1,bo1,ct4,tw2,ol2,ws1"

test "a link starts its round, and a reload comes back to the round that was last played" {
  tab = open_link(home_run)
  expect heading(tab) == "Home Run" and tally(tab) == "0/2 0 2" and tab.address() == "/"
  move_rope(tab, "B", "A")
  tab.reload()
  expect heading(tab) == "Home Run" and tally(tab) == "1/2 1 2"
  tab.click("Undo")
  finish_home_run(tab)
  expect tab.texts(css(".finish h2")) == ["Gold stamp"]
  tab.click(css(".finish button", text: "See your stamps"))
  tab.click("Anchors Down")
  tab.reload()
  expect heading(tab) == "5. Anchors Down"
}

test "a link's round keeps its moves, and the hints finish it at par" {
  tab = open_link(tea_and_cake)
  expect heading(tab) == "<b>Tea & Cake" and tally(tab) == "0/3 0 4"
  for _ in 0..2 { move_rope(tab, "A", "D") }
  go_to_round(tab, 1)
  follow_link(tab, tea_and_cake)
  expect tally(tab).ends_with(" 2 4") and lengths(tab) == "1 2 3 3"
  follow_hints(tab)
  expect tally(tab) == "3/3 4 4"
}

// The next draft to be made at random that a short search finds a par for.
fn random_round(edit rng: Rng) -> (Sketch, Int) {
  loop {
    made = Sketch.for_link(random_draft(edit rng), "")
    start = made.start() else continue
    if verdict_on(start, 300) is :par(par) and par > 1 { return (made, par) }
  }
}

test "the hints finish any made round at its par" {
  set_time_limit(2m)
  var rng = random.new(each(0..12))
  (made, par) = random_round(edit rng)
  tab = open_link("/?{made.query()}")

  // A hint for each winch, each letter and the way home.
  follow_hints(tab, most: par + 7)
  expect tally(tab).ends_with(" {par} {par}")
}

test "a link that can't be played says why, and changes nothing that's saved" {
  tab = open_round(2)
  move_rope(tab, "B", "A")
  before = all_that_is_saved(tab)
  damaged = "This link is damaged."
  for (query, notice) in [
    ("chart=pxc&bridges=pc2", damaged),
    ("chart=p.c&bridges=pc1", damaged),
    ("chart=pc&bridges=pc1,cp1", damaged),
    ("chart=p......c&bridges=pc7", damaged),
    ("chart=p.c/..&bridges=pc2", damaged),
    ("chart=p.c&bridges=pw2", damaged),
    ("chart=p.c&bridges=pc99999999999999999999", damaged),
    ("chart=p.c%ff%&bridges=pc2", damaged),
    ("chart=p.c|[^]\{}&bridges=pc2", damaged),
    ("chart=p.c&bridges=pc3", "It can't be finished."),
    ("chart=p.c&bridges=pc2", "It needs no winch."),
    ("chart=w.c&bridges=wc2", "It needs a Post Office and a house."),
    ("chart=p.g&bridges=pg2", "It needs a Post Office and a house."),
    ("title=Tea&from=a-friend", ""),
  ] {
    follow_link(tab, "/?{query}")
    expect link_notice(tab) == notice and all_that_is_saved(tab) == before
    expect heading(tab) == "2. There and Back" and tally(tab) == "1/2 1 2"
  }
}

test "a title may have marks that an address shouldn't" {
  title = each("100%|[é]?", `a^b{c}\d%zz`)
  tab = open_link("/?chart=p.c/.../..w&bridges=pc2,cw3&title={title}#top")
  expect heading(tab) == title
}

test "a link's notice shows over a round that was left finished, until it's dismissed" {
  tab = open_link(home_run)
  finish_home_run(tab)
  follow_link(tab, "/?chart=p.c")
  expect tab.texts(css(".finish .link-notice p")) == ["This link is damaged."]
  tab.click(css(".finish button", text: "Dismiss"))
  expect tab.count(css(".link-notice")) == 0
}

test "a link is too hard where a hint would give up" {
  set_time_limit(3m)
  tab = open_tab(too_hard)
  expect link_notice(tab) == "Working out the par…"
  expect becomes_true(60s, () => link_notice(tab) == "It's too hard to work out.")
  expect all_that_is_saved(tab).is_empty()
}

const last_collection = "/?chart=...w/x.b./.po./t.c./..L./..x.&bridges=po1,pt2,co1,ow4,lc1,bo2,tc2"

test "a link is too hard sooner if a hint would give up sooner" with Patience = LittlePatience {} {
  expect link_notice(open_link(last_collection)) == "It's too hard to work out."
}

test "a round that's chosen while a link is being worked out stays open"
    with Patience = Dawdling {} {
  set_time_limit(2m)
  (link, said, shelved) = each((too_hard, "It's too hard to work out.", ""), (tea, "", "Tea Par 4"))
  tab = open_tab(link)
  (number, title) = each((3, "3. Round the Bend"), (1, "1. First Post"))
  expect link_notice(tab) == "Working out the par…"
  go_to_round(tab, number)
  wait(10s)
  expect heading(tab) == title and link_notice(tab) == said
  expect shelf_now(tab).join(", ") == shelved
}

test "a round on the shelf that can't be read leaves the first round open" {
  sketch = `{"chart":"pxc","bridges":"pc2","title":"Bad"}`
  tab = open_with(
    bookmark: `{"level":"made-pxc&pc2"}`,
    made: `{"rounds":[{"sketch":` + sketch + `,"par":1}]}`,
  )
  tab.click("Rounds")
  expect heading(tab) == "1. First Post" and shelf(tab).is_empty()
}

test "a link outlasts a reload until its round is on the shelf, and no longer" {
  set_time_limit(3m)
  tab = open_blank_tab()
  begin_gift(tab)
  tab.reload()
  wait(1m)
  expect heading(tab) == "Gift" and tally(tab).ends_with(" 0 6")
  expect shelf_now(tab) == ["Gift Par 6"]
  go_to_round(tab, 2)
  tab.reload()
  expect heading(tab) == "2. There and Back" and link_notice(tab) == ""
}

test "a link in a background tab outlasts a reload" {
  tab = open_blank_tab()
  tab.hide()
  tab.visit(home_run)
  wait(10s)
  tab.reload()
  tab.show()
  wait(1s)
  expect heading(tab) == "Home Run" and tally(tab) == "0/2 0 2"
}

test "a round that's chosen meanwhile stays open, and only Cancel gives the link up" {
  set_time_limit(3m)
  tab = open_blank_tab()
  begin_gift(tab)
  go_to_round(tab, 2)
  wait(1m)
  expect heading(tab) == "2. There and Back" and shelf_now(tab) == ["Gift Par 6"]

  choose_each(tab, ["Rounds", "Remove Gift"])
  answer(tab, "Remove")
  begin_gift(tab)
  tab.click("Cancel")
  tab.reload()
  wait(1m)
  expect heading(tab) == "2. There and Back" and shelf_now(tab).is_empty()
}

test "a link is kept until the notice of why it can't be played has been in view" {
  tab = open_blank_tab()
  tab.hide()
  tab.visit("/?chart=p.c")
  tab.reload()
  tab.show()
  expect link_notice(tab) == "This link is damaged."
  tab.reload()
  expect link_notice(tab) == ""
}

test "a refusal that comes behind the album outlasts the choice of a round, but only once"
    with Patience = Dawdling {} {
  tab = open_tab(too_hard)
  tab.click("Rounds")
  wait(10s)
  tab.click("There and Back")
  expect link_notice(tab) == "It's too hard to work out." and tab.address() == "/"
  go_to_round(tab, 1)
  expect link_notice(tab) == ""
}

test "a link is kept for as long as the shelf can't be saved" {
  tab = open_tab("/")
  tab.set_storage_full(true)
  follow_link(tab, home_run)
  expect heading(tab) == "Home Run"
  tab.set_storage_full(false)
  tab.reload()
  wait(1s)
  expect shelf_now(tab) == ["Home Run Par 2"] and tab.address() == "/"
}

// Each step of a test takes a frame or more, so this keeps a small round waiting through many.
type Dawdling {}

Dawdling is Patience {
  fn positions(self) -> Size { 200 }

  fn positions_a_frame(self) -> Size { 1 }
}

type Interruption = reload | hide | choose | make | leave | cancel | open_another

type Fate = shelved(title: Str, par: Int) | refused(reason: Str)

const fates: List<(Str, Fate)> = [
  (tea, :shelved("Tea", 4)),
  (
    "/?from=me&chart=.C./x../.../.pw/.S./t..&bridges=pt3,ts4,cp3,sw2,pw1&title=50%+%26+more#top",
    :shelved("50% & more", 6),
  ),
  (too_hard, :refused("It's too hard to work out.")),
]

test "whatever is done while a link waits, it's shelved or refused just once, unless it's given up"
    with Patience = Dawdling {} {
  set_time_limit(3m)
  var rng = random.new(each(0..40))
  tab = open_blank_tab()
  tab.set_frame_rate(5)
  var (link, fate) = fates[rng.below(fates.size)]
  tab.visit(link)
  var playing = "1. First Post", has_moved_on = false, is_given_up = false
  for _ in 0..rng.below(7) {
    is_making = tab.count(css(".workshop")) == 1
    match Interruption.all[rng.below(Interruption.all.size)] {
      :reload => tab.reload()
      :hide => {
        tab.hide()
        wait(1m)
        tab.reload()
        tab.show()
      }
      :choose if not is_making => {
        number = 1 + rng.below(3)
        go_to_round(tab, number)
        (playing, has_moved_on) = ("{number}. {levels[number - 1].title}", true)
      }
      :make if not is_making => {
        open_workshop(tab)
        has_moved_on = true
      }
      :leave if is_making => tab.click("Leave")
      :cancel if not is_making and not is_given_up => {
        tab.click("Cancel")
        is_given_up = true
      }
      :open_another => {
        (link, fate) = fates[rng.below(fates.size)]
        tab.visit(link)
        (has_moved_on, is_given_up) = (false, false)
      }
      else => {}
    }
  }

  wait(1m)

  // The workshop has no notice, so nothing has been said yet.
  if tab.count(css(".workshop")) == 1 {
    if rng.below(2) == 0 { tab.click("Leave") } else { tab.reload() }
    wait(1m)
  }

  var captions = List<Text>(), said = ""
  if not is_given_up {
    match fate {
      :shelved(title, par) => {
        captions.push("{title} Par {par}")
        if not has_moved_on { playing = title }
      }
      :refused(reason) => said = reason
    }
  }

  expect heading(tab) == playing and link_notice(tab) == said
  tab.reload()
  expect heading(tab) == playing and link_notice(tab) == "" and tab.address() == "/"
  expect shelf_now(tab) == captions
}

test "a link that's only to be shelved leaves the first round open, and then the address" {
  tab = open_link("{home_run}&shelve=1")
  expect heading(tab) == "1. First Post" and tab.address() == "/"
  expect shelf_now(tab) == ["Home Run Par 2"]
}

test "another link takes a waiting link's place, and going Back opens the first again" {
  set_time_limit(3m)
  tab = open_blank_tab()
  begin_gift(tab)
  tab.visit(home_run)
  wait(1m)
  expect heading(tab) == "Home Run" and shelf_now(tab) == ["Home Run Par 2"]
  tab.back()
  wait(1m)
  expect heading(tab) == "Gift" and shelf_now(tab) == ["Gift Par 6", "Home Run Par 2"]
}

test "a refused link that Back brings into the address leaves it again"
    with Patience = Dawdling {} {
  tab = open_tab(too_hard)
  tab.visit("{too_hard}#top")
  wait(10s)
  expect link_notice(tab) == "It's too hard to work out." and tab.address() == "/"
  tab.back()
  expect link_notice(tab) == "It's too hard to work out." and tab.address() == "/"
}

test "a notice that has been seen outlasts a visit to the workshop, unless that leads to a round" {
  tab = open_link(home_run)
  follow_link(tab, "/?chart=p")
  open_workshop(tab)
  tab.click("Copy this round")
  expect verdict_in(tab) == "Par 2"
  way_out = each("Leave", "Play it", "Update this round")
  tab.click(way_out)
  if way_out == "Update this round" { answer(tab, "Replace") }
  expect heading(tab) == "Home Run"
  expect link_notice(tab) == if way_out == "Leave" { "This link is damaged." } else { "" }
}
