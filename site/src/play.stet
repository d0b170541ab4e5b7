// The round that's being played, and what the player can do in it.
import extra/undo { History }
import ./daily
import ./forecast { Forecast }
import ./grid { Heading }
import ./invitation
import ./journal { Journal, Move }
import ./levels { Level, levels }
import ./made
import ./motion
import ./saved
import ./sound
import ./words

pub var level = levels[0]
var journal = Journal(levels[0].start())
pub live round = @journal.round
pub live is_untouched = @journal.moves.is_empty()

// Whatever Undo, Redo or the album did, the moves that get saved lead to the round that's shown.
tested claim replayed(@level, @journal.moves) == @journal

// However a round came to be finished, the album has that result or a better one.
tested claim if @round.is_finished() {
  saved.best_at(@level.id) is some(best) and best <= @round.winches
}

// Each winch is a step, and so is starting over. Walks are free, so they aren't steps of their own.
var history = History<Journal>.new()
pub live can_undo = @history.can_undo()
pub live can_redo = @history.can_redo()

// This goes up whenever the round changes by more than a walk.
pub var turn = 0

// The bridge that's on the winch, until the player chooses another to take its rope.
pub var held: Size? = none

// Why the carrier couldn't go where she was last sent.
pub var complaint: Text? = none

// The bridge that the pointer or the focus is on.
var aimed: Size? = none

// The bridge that has just failed to take the rope. A finger can't hover, so this keeps the reason
// in the picture.
var refused: Size? = none

pub live forecast = aimed_forecast()

fn aimed_forecast() -> Forecast? {
  if @aimed is some(bridge) and @aimed != @held { return forecast_for(bridge) }
  forecast_for(try @refused)
}

// What would happen if this bridge took the held one's rope.
pub fn forecast_for(bridge: Size) -> Forecast? { Forecast.of(@round, try @held, bridge) }

pub fn is_barred(bridge: Size) -> Bool { forecast_for(bridge)?.refusal is not none }

// Whether no bridge at all can take the held one's rope.
pub fn is_held_fast() -> Bool {
  for bridge in 0..@round.sky.bridges.size {
    if @held != some(bridge) and not is_barred(bridge) { return false }
  }

  true
}

pub fn aim(bridge: Size?) {
  @aimed = bridge
  if bridge is not none and bridge != @refused and @held is not none { clear_complaint() }
}

fn clear_complaint() {
  @complaint = none
  @refused = none
}

task resume { take_up(level_with(saved.last_level()) else return) }

live saved_moves = saved.moves_in(@level)

// Tabs that are on the same round share its moves, or one would save over the other's.
task follow_other_tabs {
  restart on @saved_moves

  if @saved_moves != @journal.moves { take_up(@level) }
}

// The round as it is on the shelf, if it was made by hand.
pub live shelved = saved.made_with(@level.id)

// Another tab may retitle this round, update it or remove it. Playing on would then save it again.
task follow_shelf {
  restart on @shelved

  if not made.is_made(@level) { return }
  latest = saved.latest_version(@level.id)?.level() else levels[0]
  if latest.id == @level.id { @level = latest } else { take_up(latest) }
}

// Moves that the rules don't allow, as when a level has been redrawn, are left out from there on.
fn take_up(chosen: Level) {
  @level = chosen
  @journal = Journal(@level.start())
  @history.clear()
  for move in saved.moves_in(@level) {
    if not make(move) { break }
  }

  @turn += 1
  motion.cut_to(@round)
  let_go()
  award_any_stamp()
}

fn replayed(chosen: Level, moves: [Move]) -> Journal {
  var replay = Journal(chosen.start())
  for move in moves { _ = replay.make(move) }
  replay
}

fn level_with(id: Str) -> Level? {
  if daily.date_in(id) is some(date) { return daily.level_for(date) }
  if saved.made_with(id) is some(found) { return found.level() }
  levels.first_where(it => it.id == id)
}

// Every round that the player chooses comes through here, so that no link takes its place. The
// round that's under way is left as it stands, with its Redo and any held bridge, unless `reopen`.
pub fn pick(chosen: Level, reopen: Bool = false) {
  invitation.give_way_to_choice()
  if reopen or chosen.id != @level.id or @round.is_finished() { open(chosen) }
}

// A round that was left under way goes on from there, and one that was finished starts afresh.
pub fn open(chosen: Level) {
  // The album has the result of the round that's being left, and its moves would only pile up.
  forget_if_finished()
  take_up(chosen)

  // The chosen round may come back finished too, if another tab has played it to the end.
  forget_if_finished()
  saved.keep_place(@level, @journal.moves)
}

fn forget_if_finished() {
  if not @round.is_finished() { return }
  saved.keep_place(@level, [])
  take_up(@level)
}

fn make(move: Move) -> Bool {
  before = copy @journal
  if not @journal.make(move) { return false }
  if move is :winch(_, _) { @history.record(before) }

  // What could be redone was played without this letter, and would take it back.
  if @round.waiting != before.round.waiting { forget_redo() }
  true
}

// A History forgets that when a step is recorded, so this takes the last one off and records it.
fn forget_redo() {
  var earlier = copy @journal
  if @history.undo(edit earlier) { @history.record(earlier) } else { @history.clear() }
}

pub fn undo() {
  if @history.undo(edit @journal) { show_change() }
}

pub fn redo() {
  if @history.redo(edit @journal) { show_change() }
}

pub fn restart() {
  if @is_untouched { return }
  @history.record(@journal)
  @journal = Journal(@level.start())
  show_change()
}

fn show_change() {
  @turn += 1
  motion.move_to(@round)
  save()
  let_go()
}

fn save() {
  saved.keep_place(@level, @journal.moves)
  award_any_stamp()
}

// A round that comes back finished is recorded again, since the first save may have failed.
fn award_any_stamp() {
  if @round.is_finished() { saved.record_finish(@level, @round) }
}

pub fn let_go() {
  @held = none
  clear_complaint()
}

pub fn visit(island: Size) {
  if @round.is_finished() { return }
  route = @round.routes()[island] else {
    @complaint = words.no_way_to_island(@round, island)
    return
  }

  walk(route)
}

pub fn step(heading: Heading) {
  if @round.is_finished() { return }
  bridge = @round.bridge_toward(heading) else return
  if @round.sky.is_walkable(bridge) {
    walk([bridge])
  } else {
    @complaint = words.unwalkable(@round, bridge)
  }
}

// The first bridge that's chosen goes on the winch, and the second takes its rope.
pub fn choose(bridge: Size) {
  if @round.is_finished() { return }
  match @held {
    none => hold(bridge)
    some(held) if held == bridge => let_go()
    some(held) => winch(held, bridge)
  }
}

fn hold(bridge: Size) {
  route = @round.route_to_bridge(bridge) else {
    @complaint = words.no_way_to_bridge(bridge)
    return
  }

  walk(route)
  if not @round.is_finished() { @held = bridge }
}

// She keeps hold of a bridge if she stops at an end of it, so she can winch it from either.
fn walk(route: [Size]) {
  clear_complaint()
  for bridge in route {
    if not make(:cross(bridge)) { break }
    motion.move_to(@round)
  }

  save()
  in_hand = @held else return
  if @round.is_finished() or not @round.sky.bridges[in_hand].touches(@round.carrier) { let_go() }
}

fn winch(shorten: Size, lengthen: Size) {
  if make(:winch(shorten, lengthen)) { return show_change() }
  sound.thud()
  clear_complaint()
  @refused = lengthen
  @aimed = none
}
