// The action: which pipes the held keys reach, through the couplers and stops that are drawn.
//
// Couplers act through one another, but a note is transposed at most once on its way. So a key can
// be moved in only two ways, transposed or not, and the search follows each of those once. That's
// why a ring of couplers can't loop.
import ./layout { Coupler, KeyboardId, KnobId, Layout, Note, RankId, Stop }

pub data Key { keyboard: KeyboardId, note: Note }
pub data Pipe { rank: RankId, note: Note }

// The couplers and stops that are drawn.
pub data Action { couplers: List<Coupler>, stops: List<Stop> }

pub fn Action.new(layout: Layout, drawn: Set<KnobId>) -> Action {
  Action {
    couplers: layout.couplers.filter(coupler => drawn.has(coupler.knob)),
    stops: layout.stops.filter(stop => drawn.has(stop.knob)),
  }
}

// A key that's moved, by a finger or by a coupler.
data Touch { key: Key, is_transposed: Bool }

// How a held key comes to move another, or with no couplers, itself.
data Route { start: Key, couplers: List<Coupler>, end: Touch }

fn couple(touch: Touch, coupler: Coupler) -> Touch? {
  transposes = coupler.shift != 0
  if coupler.from != touch.key.keyboard or (transposes and touch.is_transposed) { return none }
  note = try coupler.compass.shifted(touch.key.note, coupler.shift)
  Touch {
    key: Key { keyboard: coupler.to, note },
    is_transposed: transposes or touch.is_transposed,
  }
}

fn pipe_for(key: Key, stop: Stop) -> Pipe? {
  if stop.keyboard != key.keyboard { return none }
  Pipe { rank: stop.rank, note: try stop.compass.shifted(key.note, stop.shift) }
}

// Returns one route to each touch that the held keys cause, with the shortest routes first.
fn find_routes(couplers: [Coupler], held: [Key]) -> List<Route> {
  var routes = List<Route>(), reached = Set<Touch>()
  for key in held {
    end = Touch { key, is_transposed: false }
    if reached.add(end) { routes.push(Route { start: key, couplers: [], end }) }
  }

  var followed = 0
  while followed < routes.size {
    route = routes[followed]
    for coupler in couplers {
      end = couple(route.end, coupler) else continue
      if reached.add(end) {
        routes.push(Route { start: route.start, couplers: route.couplers + [coupler], end })
      }
    }

    followed += 1
  }

  routes
}

pub fn Action.sounding(self, held: [Key]) -> Set<Pipe> {
  var pipes = Set<Pipe>()
  for route in find_routes(@couplers, held) {
    for stop in @stops {
      if pipe_for(route.end.key, stop) is some(pipe) { pipes.add(pipe) }
    }
  }

  pipes
}

// One way in which a pipe is made to sound: `key` is held, and acts through these couplers in turn.
pub data Reason { key: Key, couplers: List<Coupler>, stop: Stop }

// Returns a reason for each stop through which this key sounds the pipe. If the couplers offer
// several ways to a stop, it's the shortest.
pub fn Action.reasons(self, key: Key, pipe: Pipe) -> List<Reason> {
  routes = find_routes(@couplers, [key])
  var reasons = List<Reason>()
  for stop in @stops {
    if stop.rank != pipe.rank { continue }
    route = routes.first_where(route => pipe_for(route.end.key, stop) == pipe) else continue
    reasons.push(Reason { key, couplers: route.couplers, stop })
  }

  reasons
}
