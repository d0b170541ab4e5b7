// A mail round: where the carrier is, who's still waiting for a letter, and the winches so far.
import ./grid { Heading }
import ./places { Place }
import ./sky { Refusal, Sky, Winch }

part proofs/round

pub type Round {
  pub readonly sky: Sky,
  pub readonly places: List<Place>,
  // The island that the carrier stands on.
  pub readonly carrier: Size,
  // The islands that are waiting for a letter.
  pub readonly waiting: List<Size>,
  pub readonly winches: Int,
}
  claim @places.size == @sky.islands.size and @carrier < @places.size
  // There's only one Post Office to come home to.
  claim every island, place in @places {
    if place is :post_office { @places.find(:post_office) == island }
  }
  // A letter only waits at a house, and never at the one where she stands.
  claim every island in @waiting {
    island < @places.size and @places[island].gets_mail and island != @carrier
  }

// The round begins at the Post Office. Returns none unless there's just one, and a place for each
// island.
pub fn Round.of(take sky: Sky, take places: List<Place>) -> Round? {
  claim if result is some(round) {
    identical(round.sky, old sky)
      and round.places == old places
      and round.places[round.carrier] is :post_office
      and round.winches == 0
  }

  // Every house starts with a letter to wait for.
  claim if result is some(round) {
    every island, place in round.places { round.waiting.has(island) == place.gets_mail }
  }

  if places.size != sky.islands.size { return none }
  carrier = try places.find(:post_office)
  if places[carrier + 1..].has(:post_office) { return none }
  var waiting = List<Size>()
  for island, place in places {
    if place.gets_mail { waiting.push(island) }
  }

  Round { sky, places, carrier, waiting, winches: 0 }
}

// A round is over once no letter is left, and she's back at the Post Office.
pub spec fn Round.is_over(self) -> Bool { @waiting.size == 0 and @places[@carrier] is :post_office }

pub fn Round.is_finished(self) -> Bool {
  claim result == @is_over()

  @waiting.is_empty() and @places[@carrier] == :post_office
}

// Only a taut, straight bridge can be walked, and only from one of its ends.
pub spec fn Round.allows_crossing(self, bridge: Size) -> Bool {
  ends = @sky.bridges.get(bridge) else return false
  (@carrier == ends.first or @carrier == ends.last) and @sky.is_taut_and_straight(ends)
}

// Whether a crossing that's allowed leaves the round as `after` has it, in every part. A letter is
// only delivered by hand, and walking is free.
pub spec fn Round.crosses_to(self, bridge: Size, after: Round) -> Bool {
  @allows_crossing(bridge)
    and after.carrier == @sky.bridges[bridge].first + @sky.bridges[bridge].last - @carrier
    and after.waiting == @waiting.filter(island => island != after.carrier)
    and after.winches == @winches
    and identical(after.sky, @sky)
    and after.places == @places
}

// Walks over a bridge, and delivers any letter at its far end. Returns false if she can't.
pub fn Round.cross(edit self, bridge: Size) -> Bool {
  proved require bridge < @sky.bridges.size
  claim result == (old self).allows_crossing(bridge)
  claim if result { (old self).crosses_to(bridge, self) } else { identical(self, old self) }

  if not (@sky.bridges[bridge].touches(@carrier) and @sky.is_walkable(bridge)) { return false }
  arrival = @sky.bridges[bridge].other_end(@carrier)
  @carrier = arrival
  @waiting.retain(island => island != arrival)
  true
}

// She may make any winch that the sky allows from her island, however many she has made.
pub spec fn Round.allows_winch(self, shorten: Size, lengthen: Size) -> Bool {
  @sky.allows(Winch { island: @carrier, shorten, lengthen })
}

// Whether a winch that's allowed leaves the round as `after` has it, in every part.
pub spec fn Round.winches_to(self, shorten: Size, lengthen: Size, after: Round) -> Bool {
  @sky.winches_to(Winch { island: @carrier, shorten, lengthen }, after.sky)
    and after.winches == @winches + 1
    and after.carrier == @carrier
    and after.waiting == @waiting
    and after.places == @places
}

// Works the winch on the carrier's island. She rides along if it's hauled.
pub fn Round.winch(edit self, shorten: Size, lengthen: Size) fails Refusal {
  claim succeeds == (old self).allows_winch(shorten, lengthen)
  claim if fails {
    identical(self, old self)
  } else {
    (old self).winches_to(shorten, lengthen, self)
  }

  @sky.winch(Winch { island: @carrier, shorten, lengthen })
  @winches += 1
}

// Where she ends up by crossing these bridges in turn, or none if she can't.
pub spec fn Round.end_of(self, route: [Size]) -> Size? {
  last = route.last() else return @carrier
  from = try @end_of(route[..route.size - 1])
  bridge = try @sky.bridges.get(last)
  if not @sky.is_taut_and_straight(bridge) { return none }
  if from == bridge.first { bridge.last } else if from == bridge.last { bridge.first } else { none }
}

// For each island, the fewest bridges that lead there from the carrier, or none if she can't walk
// there.
pub fn Round.routes(self) -> List<List<Size>?> {
  // Each route can be walked, and leads to its island.
  claim result.size == @places.size
  claim every island, route in result {
    if route is some(bridges) { @end_of(bridges) == island }
  }

  // She's never told that there's no way to an island that she could walk to.
  claim every route: List<Size> {
    if @end_of(route) is some(island) { result.get(island) is some(some(_)) }
  }

  var routes = List<List<Size>?>.filled(@places.size, none)
  routes[@carrier] = some([])
  var reached: List<Size> = [@carrier], next = 0
  while next < reached.size {
    invariant routes[@carrier] is not none and @are_routes(routes, reached)
    invariant every done in reached[..next] { @leads_on(done, routes, @sky.bridges.size) }

    island = reached[next]
    next += 1
    for i, bridge in @sky.bridges {
      invariant routes[@carrier] is not none and @are_routes(routes, reached)
      invariant next <= reached.size and reached[next - 1] == island
      invariant every done in reached[..next - 1] { @leads_on(done, routes, @sky.bridges.size) }
      invariant @leads_on(island, routes, i)

      far_end = bridge.other_end(island)
      if bridge.touches(island) and routes[far_end] is none and @sky.is_walkable(i) {
        routes[far_end] = routes[island].map(route => route + [i])
        reached.push(far_end)
      }
    }
  }

  prove every route: List<Size> {
    if @end_of(route) is some(island) { routes.get(island) is some(some(_)) }
  } by {
    no_walk_is_missed(self, routes, route)
  }

  routes
}

// The way to the nearer end of a bridge, or none if she can't walk to either.
pub fn Round.route_to_bridge(self, bridge: Size) -> List<Size>? {
  spec tied = @sky.bridges[bridge]
  claim if result is some(route) { @end_of(route) == tied.first or @end_of(route) == tied.last }
  claim every route: List<Size> {
    if @end_of(route) == tied.first or @end_of(route) == tied.last { result is not none }
  }

  routes = @routes()
  ends = [@sky.bridges[bridge].first, @sky.bridges[bridge].last]
  ends.filter_map(island => routes[island]).min_by(route => route.size)
}

// The nearest island that she can walk to and has business at: one that's waiting for a letter, or
// the Post Office once none is.
pub fn Round.next_stop(self) -> Size? {
  routes = @routes()
  stops: List<Size> = if @waiting.is_empty() { [try @places.find(:post_office)] } else { @waiting }
  stops.filter(island => routes[island] is not none).min_by(island => routes[island]?.size else 0)
}

// The bridge that sets out this way from the carrier's island, if any does.
pub fn Round.bridge_toward(self, heading: Heading) -> Size? {
  @sky.bridges.find_where(
    it => it.touches(@carrier) and it.heading_from(@carrier, @sky.islands) == heading
  )
}
