// The round that's being played, and what the player can do in it.
import ./levels { levels }
import ./motion
import ./sky { Winch }
import ./words

pub var level_index: Size = 0
pub live level = levels[@level_index]
pub var round = levels[0].start()

// The bridge that's on the winch, until the player chooses another to take its rope.
pub var held: Size? = none

// Why the last thing that the player tried didn't work.
pub var complaint: Text? = none

pub fn open_level(index: Size) {
  @level_index = index
  @round = levels[index].start()
  motion.cut_to(@round)
  let_go()
}

pub fn let_go() {
  @held = none
  @complaint = none
}

pub fn visit(island: Size) {
  if @round.is_finished() { return }
  route = @round.routes()[island] else {
    @complaint = words.no_way_to_island(@round, island)
    return
  }

  walk(route)
}

// The first bridge that's chosen goes on the winch, and the second takes its rope.
pub fn choose(bridge: Size) {
  if @round.is_finished() { return }
  match @held {
    none => hold(bridge)
    some(held) if held == bridge => let_go()
    some(held) => winch(held, bridge)
  }
}

fn hold(bridge: Size) {
  route = @round.route_to_bridge(bridge) else {
    @complaint = words.no_way_to_bridge(bridge)
    return
  }

  walk(route)
  if not @round.is_finished() { @held = bridge }
}

// She keeps hold of a bridge if she stops at an end of it, so she can winch it from either.
fn walk(route: [Size]) {
  @complaint = none
  for bridge in route {
    if @round.is_finished() or not @round.cross(bridge) { break }
    motion.move_to(@round)
  }

  in_hand = @held else return
  if @round.is_finished() or not @round.sky.bridges[in_hand].touches(@round.carrier) { let_go() }
}

fn winch(shorten: Size, lengthen: Size) {
  @round.winch(shorten, lengthen) catch reason {
    @complaint = words.refusal(@round, Winch { island: @round.carrier, shorten, lengthen }, reason)
    return
  }

  motion.move_to(@round)
  let_go()
}
