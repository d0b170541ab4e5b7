// A round as the search sees it.
//
// Walking is free and can always be walked back, so the search supposes that after each winch the
// carrier visits every island that she can. The claims here show that nothing is lost by that.
import ./islands { Islands, has }
import ./round { Round }
import ./sky { Sky, Winch }

// `reach` has the islands that she can walk to, and `waiting` those that still have no letter.
pub type Standing {
  pub readonly sky: Sky,
  pub readonly reach: Islands,
  pub readonly waiting: Islands,
}
  claim has_no_way_out(@reach, @sky)
  claim every island: Size { not (has(@reach, island) and has(@waiting, island)) }

pub spec fn has_no_way_out(reach: Islands, sky: Sky) -> Bool {
  every bridge in sky.bridges {
    if sky.is_taut_and_straight(bridge) { has(reach, bridge.first) == has(reach, bridge.last) }
  }
}

// Whether this is at least as good as the round, with the same sky and no more letters to deliver.
pub spec fn Standing.covers(self, round: Round) -> Bool {
  @sky == round.sky and has(@reach, round.carrier) and every island: Size {
    if has(@waiting, island) { round.waiting.has(island) }
  }
}

pub fn Standing.of(round: Round) -> Standing {
  claim result.covers(round)

  reach = reach_from(round.carrier, round.sky)
  Standing { sky: round.sky, reach, waiting: islands.without(islands.of(round.waiting), reach) }
}

pub spec fn Standing.is_done(self, home: Size) -> Bool {
  has(@reach, home) and every island: Size { not has(@waiting, island) }
}

pub fn Standing.is_finished(self, home: Size) -> Bool {
  claim result == @is_done(home)

  islands.is_empty(@waiting) and islands.includes(@reach, home)
}

pub spec fn Standing.allows(self, winch: Winch) -> Bool {
  has(@reach, winch.island) and @sky.allows(winch)
}

// The winches to try. Which chart a date gets depends on their order.
pub fn Standing.winches(self) -> List<Winch> {
  claim every winch: Winch {
    if @allows(winch) { result.has(winch) }
  }

  var winches = List<Winch>()
  for shorten, bridge in @sky.bridges {
    invariant every winch: Winch {
      if @allows(winch) and winch.shorten < shorten { winches.has(winch) }
    }

    winches.append(@winches_at(bridge.first, shorten))
    winches.append(@winches_at(bridge.last, shorten))
  }

  winches
}

fn Standing.winches_at(self, island: Size, shorten: Size) -> List<Winch> {
  claim every winch: Winch {
    if @allows(winch) and winch.island == island and winch.shorten == shorten { result.has(winch) }
  }

  var winches = List<Winch>()
  if not islands.includes(@reach, island) { return winches }
  for lengthen in 0..@sky.bridges.size {
    invariant every earlier in 0..lengthen {
      earlier == shorten or winches.has(Winch { island, shorten, lengthen: earlier })
    }

    if lengthen != shorten { winches.push(Winch { island, shorten, lengthen }) }
  }

  winches
}

// Whether `next` is at least as good as what the winch leaves.
pub spec fn Standing.leads_to(self, winch: Winch, next: Standing) -> Bool {
  @sky.winches_to(winch, next.sky)
    and has(next.reach, winch.island)
    and islands.is_subset(next.waiting, @waiting)
}

// Returns none if the winch is refused.
pub fn Standing.after(self, winch: Winch) -> Standing? {
  claim (result is none) == not @sky.allows(winch)
  claim if result is some(next) { @leads_to(winch, next) }

  var sky = copy @sky
  sky.winch(winch) catch _ { return none }
  reach = reach_from(winch.island, sky)
  Standing { sky, reach, waiting: islands.without(@waiting, reach) }
}

fn reach_from(island: Size, sky: Sky) -> Islands {
  claim has(result, island) and has_no_way_out(result, sky)

  var reach = islands.of([island])
  loop {
    var has_grown = false
    for i, bridge in sky.bridges {
      if islands.includes(reach, bridge.first) != islands.includes(reach, bridge.last)
          and sky.is_walkable(i) {
        reach = islands.adding(islands.adding(reach, bridge.first), bridge.last)
        has_grown = true
      }
    }

    if not has_grown { return reach }
  }
}
