// Why `routes` misses no island: it ends only once every bridge out of one with a route is tried.
part of round

// Whether just the islands in `reached` have routes, and each leads to its island.
spec fn Round.are_routes(self, routes: [List<Size>?], reached: [Size]) -> Bool {
  routes.size == @places.size
    and (every island in reached { island < routes.size and routes[island] is not none })
    and every island, route in routes {
      if route is some(bridges) { reached.has(island) and @end_of(bridges) == island }
    }
}

// Whether there's a route to the far end of each bridge that can be walked from `island`, among the
// first `count`.
spec fn Round.leads_on(self, island: Size, routes: [List<Size>?], count: Int) -> Bool {
  every i in 0..min(count, @sky.bridges.size) {
    bridge = @sky.bridges[i]
    if bridge.touches(island) and @sky.is_taut_and_straight(bridge) {
      routes.get(bridge.other_end(island)) is some(some(_))
    }
  }
}

proof fn no_walk_is_missed(round: Round, routes: [List<Size>?], route: [Size]) {
  require routes.get(round.carrier) is some(some(_))
  require every island, found in routes {
    if found is not none { round.leads_on(island, routes, round.sky.bridges.size) }
  }

  claim if round.end_of(route) is some(island) { routes.get(island) is some(some(_)) }

  if route.size > 0 { no_walk_is_missed(round, routes, route[..route.size - 1]) }
}
