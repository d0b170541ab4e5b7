// Hints, which come from a search that starts wherever the player has got to.
import ./play
import ./solver { Outcome, Search }
import ./words

// A search gives up after this many positions, so as not to keep the player waiting. No known
// position in any round needs as many, so this is a port, for a test to make it fewer, or to
// spread them over more frames.
pub port Patience {
  positions() -> Size
  positions_a_frame() -> Size
}

pub data UsualPatience {}

pub UsualPatience is Patience {
  fn positions(self) -> Size { 30_000 }

  fn positions_a_frame(self) -> Size { 150 }
}

// A made round's par is worked out by this too, so it's too hard just where a hint would give up.
pub fn should_go_on(search: Search) -> Bool {
  search.outcome is none and search.explored < Patience.positions()
}

type Hint = thinking | found(Outcome) | gave_up

var latest: (Int, Hint)? = none
live hint = current_hint()

// A hint is about one turn, and is no use at another, or once she has walked home.
fn current_hint() -> Hint? {
  (turn, given) = try @latest
  if turn == play.turn and not play.round.is_finished() { given } else { none }
}

pub action ask() {
  restart if running

  play.let_go()
  turn = play.turn
  @latest = (turn, :thinking)
  var search = Search(play.round)
  while should_go_on(search) {
    _ = await Window.next_frame()
    if turn != play.turn { return }
    search.advance(Patience.positions_a_frame())
  }

  @latest = (turn, if search.outcome is some(outcome) { :found(outcome) } else { :gave_up })
}

// If no winch at all is allowed, the player is told without having to ask.
live is_jammed = solver.is_jammed(play.round)

const dead_end = "The round can't be finished from here. Undo, or start over."

pub fn message() -> Text? {
  if @is_jammed { return dead_end }
  match try @hint {
    :thinking => "She's looking at her map…"
    :gave_up => "She can't see a short way to finish from here. Try undoing a winch or two."
    :found(:impossible) => dead_end
    :found(:solved(winches)) => if pointer() is none {
      none
    } else {
      words.plan(play.round, winches)
    }
  }
}

pub type Target = island(Size) | bridge(Size)

// A hint only points at something that would get her further if it were chosen.
tested claim match pointer() {
  some(:island(island)) => play.round.routes()[island] is some(route) and route.size > 0
  some(:bridge(bridge)) => not play.round.is_finished() and not play.is_barred(bridge)
  none => true
}

// The next thing to choose, by the hint.
pub fn pointer() -> Target? {
  some(:found(:solved(winches))) = @hint else return none
  if play.round.next_stop() is some(island) { return :island(island) }
  winch = try winches.first()
  if play.round.carrier != winch.island { return :island(winch.island) }
  match play.held {
    none => :bridge(winch.shorten)
    some(held) if held == winch.shorten => :bridge(winch.lengthen)
    some(_) => none
  }
}
