// The terms and lemmas behind the search for routes.
part of action

spec fn is_genuine(route: Route, couplers: [Coupler], held: [Key]) -> Bool {
  held.has(route.start)
    and (every coupler in route.couplers { couplers.has(coupler) })
    and moved_by(route.start, route.couplers) == route.end.key
    and transpositions(route.couplers) == Int(route.end.is_transposed)
}

spec fn has_end(routes: [Route], touch: Touch) -> Bool {
  any route in routes { route.end == touch }
}

// No coupler leads from one of these routes to a touch that none of them ends at.
spec fn is_closed(routes: [Route], couplers: [Coupler]) -> Bool {
  every route in routes {
    every coupler in couplers {
      if couple(route.end, coupler) is some(next) { has_end(routes, next) }
    }
  }
}

// Numbers the touches, to show that the search runs out of them.
spec fn serial(touch: Touch) -> Int {
  (Int(touch.key.keyboard) * 128 + touch.key.note) * 2 + Int(touch.is_transposed)
}

// The search misses nothing, however long a chain of couplers is.
proof fn chain_is_found(routes: [Route], couplers: [Coupler], start: Key, chain: [Coupler]) {
  require is_closed(routes, couplers), has_end(routes, Touch { key: start, is_transposed: false })
  require transpositions(chain) <= 1, every coupler in chain { couplers.has(coupler) }

  claim if moved_by(start, chain) is some(key) {
    has_end(routes, Touch { key, is_transposed: transpositions(chain) == 1 })
  }

  if chain.size > 0 {
    chain_is_found(routes, couplers, start, chain[..chain.size - 1])
  }
}

proof fn every_reason_is_found(action: Action, held: [Key], routes: [Route]) {
  require is_closed(routes, action.couplers)
  require every key in held { has_end(routes, Touch { key, is_transposed: false }) }

  claim every reason: Reason {
    every pipe: Pipe {
      if held.has(reason.key) and reaches(action, reason, pipe) {
        any route in routes { pipe_for(route.end.key, reason.stop) == pipe }
      }
    }
  } by {
    chain_is_found(routes, action.couplers, reason.key, reason.couplers)
  }
}
