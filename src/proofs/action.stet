// The terms and lemmas behind the search for routes.
part of action

spec fn is_genuine(route: Route, couplers: [Coupler], held: [Key]) -> Bool {
  held.has(route.start)
    and (every coupler in route.couplers { couplers.has(coupler) })
    and moved_by(route.start, route.couplers) == route.end.key
    and transpositions(route.couplers) == Int(route.end.is_transposed)
}

spec fn has_end(routes: [Route], touch: Touch, max_couplers: Int) -> Bool {
  any route in routes { route.end == touch and route.couplers.size <= max_couplers }
}

spec fn is_followed(routes: [Route], route: Route, coupler: Coupler) -> Bool {
  if couple(route.end, coupler) is some(next) { has_end(routes, next, route.couplers.size + 1) }
}

// No coupler leads from one of these routes to a touch that none of them ends at, or is a short
// cut.
spec fn is_closed(routes: [Route], couplers: [Coupler]) -> Bool {
  every route in routes {
    every coupler in couplers { is_followed(routes, route, coupler) }
  }
}

spec fn is_shortest_first(routes: [Route]) -> Bool {
  every j in 0..routes.size {
    every i in 0..j { routes[i].couplers.size <= routes[j].couplers.size }
  }
}

proof fn ends_are_kept(before: [Route], after: [Route]) {
  require before.is_prefix_of(after)

  claim every route in before { after.has(route) }
}

// Numbers the touches, to show that the search runs out of them.
spec fn serial(touch: Touch) -> Int {
  (Int(touch.key.keyboard) * 128 + touch.key.note) * 2 + Int(touch.is_transposed)
}

// The search misses nothing, however long a chain of couplers is.
proof fn chain_is_found(routes: [Route], couplers: [Coupler], start: Key, chain: [Coupler]) {
  require is_closed(routes, couplers),
    has_end(routes, Touch { key: start, is_transposed: false }, 0)
  require transpositions(chain) <= 1, every coupler in chain { couplers.has(coupler) }

  claim if moved_by(start, chain) is some(key) {
    has_end(routes, Touch { key, is_transposed: transpositions(chain) == 1 }, chain.size)
  }

  if chain.size > 0 {
    chain_is_found(routes, couplers, start, chain[..chain.size - 1])
  }
}

proof fn every_reason_is_found(action: Action, held: [Key], routes: [Route]) {
  require is_closed(routes, action.couplers)
  require every key in held { has_end(routes, Touch { key, is_transposed: false }, 0) }

  claim every reason: Reason {
    every pipe: Pipe {
      if held.has(reason.key) and reaches(action, reason, pipe) {
        any route in routes {
          pipe_for(route.end.key, reason.stop) == pipe
            and route.couplers.size <= reason.couplers.size
        }
      }
    }
  } by {
    chain_is_found(routes, action.couplers, reason.key, reason.couplers)
  }
}
