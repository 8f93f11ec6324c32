// The action: which pipes the held keys reach, through the couplers and stops that are drawn.
//
// Couplers act through one another, but a note is transposed at most once on its way. So a key can
// be moved in only two ways, transposed or not, and the search follows each of those once. That's
// why a ring of couplers can't loop.
part proofs/action

import ./layout { Compass, Coupler, KeyboardId, KnobId, Layout, Note, RankId, Stop }

pub data Key { keyboard: KeyboardId, note: Note }
pub data Pipe { rank: RankId, note: Note }

// The couplers and stops that are drawn.
pub data Action { couplers: List<Coupler>, stops: List<Stop> }

pub fn Action.new(layout: Layout, drawn: Set<KnobId>) -> Action {
  claim result == drawn_action(layout, drawn)
  claim every coupler: Coupler {
    result.couplers.has(coupler) == (layout.couplers.has(coupler) and drawn.has(coupler.knob))
  }

  claim every stop: Stop {
    result.stops.has(stop) == (layout.stops.has(stop) and drawn.has(stop.knob))
  }

  Action {
    couplers: layout.couplers.filter(coupler => drawn.has(coupler.knob)),
    stops: layout.stops.filter(stop => drawn.has(stop.knob)),
  }
}

// ## What it means for a key to reach a pipe

pub spec fn drawn_action(layout: Layout, drawn: Set<KnobId>) -> Action {
  Action {
    couplers: layout.couplers.filter(coupler => drawn.has(coupler.knob)),
    stops: layout.stops.filter(stop => drawn.has(stop.knob)),
  }
}

spec fn is_within(compass: Compass, note: Int) -> Bool { compass.low <= note <= compass.high }

// Returns the key that `start` moves through these couplers in turn, if it gets through them all.
pub spec fn moved_by(start: Key, couplers: [Coupler]) -> Key? {
  last = couplers.last() else return start
  key = try moved_by(start, couplers[..couplers.size - 1])
  if last.from != key.keyboard or not is_within(last.compass, key.note + last.shift) { return none }
  Key { keyboard: last.to, note: try Note.of(key.note + last.shift) }
}

pub spec fn transpositions(couplers: [Coupler]) -> Int {
  couplers.count(coupler => coupler.shift != 0)
}

pub spec fn plays(key: Key, stop: Stop, pipe: Pipe) -> Bool {
  stop.keyboard == key.keyboard
    and stop.rank == pipe.rank
    and pipe.note == key.note + stop.shift
    and is_within(stop.compass, pipe.note)
}

// One way in which a pipe is made to sound: `key` is held, and acts through these couplers in turn.
pub data Reason { key: Key, couplers: List<Coupler>, stop: Stop }

// The couplers can be any number of those that are drawn, and can go around rings.
pub spec fn reaches(action: Action, reason: Reason, pipe: Pipe) -> Bool {
  (every coupler in reason.couplers { action.couplers.has(coupler) })
    and transpositions(reason.couplers) <= 1
    and action.stops.has(reason.stop)
    and moved_by(reason.key, reason.couplers) is some(key)
    and plays(key, reason.stop, pipe)
}

// Both lead from one key to one stop knob, and `given` takes no more couplers than `other`.
pub spec fn is_as_short(given: Reason, other: Reason) -> Bool {
  given.key == other.key
    and given.stop.knob == other.stop.knob
    and given.couplers.size <= other.couplers.size
}

// ## The search

// A key that's moved, by a finger or by a coupler.
data Touch { key: Key, is_transposed: Bool }

// How a held key comes to move another, or with no couplers, itself.
data Route { start: Key, couplers: List<Coupler>, end: Touch }

fn couple(touch: Touch, coupler: Coupler) -> Touch? {
  transposes = coupler.shift != 0
  if coupler.from != touch.key.keyboard or (transposes and touch.is_transposed) { return none }
  note = try coupler.compass.shifted(touch.key.note, coupler.shift)
  Touch {
    key: Key { keyboard: coupler.to, note },
    is_transposed: transposes or touch.is_transposed,
  }
}

fn pipe_for(key: Key, stop: Stop) -> Pipe? {
  if stop.keyboard != key.keyboard { return none }
  Pipe { rank: stop.rank, note: try stop.compass.shifted(key.note, stop.shift) }
}

// Returns one route to each touch that the held keys cause, with the shortest routes first.
fn find_routes(couplers: [Coupler], held: [Key]) -> List<Route> {
  claim terminates
  claim result.all_distinct(route => route.end)
  claim every route in result { is_genuine(route, couplers, held) }
  claim every key in held { has_end(result, Touch { key, is_transposed: false }, 0) }
  claim is_closed(result, couplers)
  claim is_shortest_first(result)

  var routes = List<Route>(), reached = Set<Touch>()
  for at, key in held {
    invariant reached.keys() == routes.map(route => route.end)
    invariant every route in routes { is_genuine(route, couplers, held) }
    invariant every route in routes { route.couplers.is_empty() }
    invariant every done in held[..at] { reached.has(Touch { key: done, is_transposed: false }) }

    end = Touch { key, is_transposed: false }
    if reached.add(end) { routes.push(Route { start: key, couplers: [], end }) }
  }

  var followed = 0
  while followed < routes.size {
    decreases (1 << 72) - followed
    invariant reached.keys() == routes.map(route => route.end)
    invariant every route in routes { is_genuine(route, couplers, held) }
    invariant every key in held { has_end(routes, Touch { key, is_transposed: false }, 0) }
    invariant every done in routes[..followed] {
      every coupler in couplers { is_followed(routes, done, coupler) }
    }

    invariant is_shortest_first(routes)
    invariant if routes.get(followed) is some(next) {
      every route in routes { route.couplers.size <= next.couplers.size + 1 }
    }

    route = routes[followed]

    // There are fewer than 2^72 touches in any organ, and none is reached twice.
    proof pigeonhole_in_range(reached.keys(), touch => serial(touch), 0, 1 << 72)
    spec known = routes
    for at, coupler in couplers {
      invariant reached.keys() == routes.map(each => each.end)
      invariant known.is_prefix_of(routes)
      invariant is_shortest_first(routes)
      invariant every each in routes { each.couplers.size <= route.couplers.size + 1 }
      invariant every each in routes { is_genuine(each, couplers, held) }
      invariant every done in couplers[..at] {
        if couple(route.end, done) is some(next) { reached.has(next) }
      }

      end = couple(route.end, coupler) else continue
      if reached.add(end) {
        routes.push(Route { start: route.start, couplers: route.couplers + [coupler], end })
      }
    }

    proof ends_are_kept(known, routes)
    followed += 1
  }

  routes
}

pub fn Action.sounding(self, held: [Key]) -> Set<Pipe> {
  claim terminates

  // **A pipe sounds only if a held key reaches it,**
  claim every pipe in result {
    any reason: Reason { held.has(reason.key) and reaches(self, reason, pipe) }
  }

  // **and it always does then.**
  claim every reason: Reason {
    every pipe: Pipe {
      if held.has(reason.key) and reaches(self, reason, pipe) { result.has(pipe) }
    }
  }

  routes = find_routes(@couplers, held)
  proof every_reason_is_found(self, held, routes)
  var pipes = Set<Pipe>()
  for done, route in routes {
    invariant every earlier in routes[..done] {
      every stop in @stops {
        if pipe_for(earlier.end.key, stop) is some(pipe) { pipes.has(pipe) }
      }
    }

    spec before = pipes
    for at, stop in @stops {
      invariant pipes.has_all(before)
      invariant every pipe in pipes {
        any reason: Reason { held.has(reason.key) and reaches(self, reason, pipe) }
      }

      invariant every earlier in @stops[..at] {
        if pipe_for(route.end.key, earlier) is some(pipe) { pipes.has(pipe) }
      }

      prove if pipe_for(route.end.key, stop) is some(pipe) {
        reaches(self, Reason { key: route.start, couplers: route.couplers, stop }, pipe)
      }

      if pipe_for(route.end.key, stop) is some(pipe) { pipes.add(pipe) }
    }
  }

  pipes
}

// Returns one reason for each stop knob through which this key sounds the pipe. The couplers may
// offer several ways to it, and it may have the pipe's rank at several pitches. This is the way
// with the fewest couplers.
pub fn Action.reasons(self, key: Key, pipe: Pipe) -> List<Reason> {
  claim terminates

  // **Every reason is true,** and no stop through which the key reaches the pipe is left out.
  claim every reason in result { reason.key == key and reaches(self, reason, pipe) }

  // No way to that stop has fewer couplers than the one that's given, and it's given once.
  claim every reason: Reason {
    if reason.key == key and reaches(self, reason, pipe) {
      any given in result { is_as_short(given, reason) }
    }
  }

  claim result.all_distinct(reason => reason.stop.knob)

  routes = find_routes(@couplers, [key])
  proof every_reason_is_found(self, [key], routes)
  var shortest = Map<KnobId, Reason>()
  for at, stop in @stops {
    invariant every knob, given in shortest {
      given.stop.knob == knob and given.key == key and reaches(self, given, pipe)
    }

    invariant every earlier in @stops[..at] {
      every route in routes {
        if pipe_for(route.end.key, earlier) == pipe {
          shortest.get(earlier.knob) is some(given) and given.couplers.size <= route.couplers.size
        }
      }
    }

    if stop.rank != pipe.rank { continue }
    route = routes.first_where(route => pipe_for(route.end.key, stop) == pipe) else continue
    if shortest.get(stop.knob) is some(known) and known.couplers.size <= route.couplers.size {
      continue
    }

    shortest[stop.knob] = Reason { key, couplers: route.couplers, stop }
  }

  shortest.values()
}
