// Works out what a request has moved, and makes the history's entries.
part of organ

// Carries out a command or refuses it, and tells the history. A store keeps its entry's cause, in
// case its save fails.
fn Organ.run_and_enter(edit self, id: SessionId, request: Request, stored: Combination?) -> Answer {
  proved require @sessions.by_id.has(id)

  claim @has_entered_request(old self, (old @sessions).by_id[id].name, request, result)
  claim @has_noted_save(old self, id, request, result)
  claim keeps_to_itself(old @sessions, @sessions, id, request.command)
  claim if request.command is some(command)
      and is_valid(@layout.value, command, stored, old @history.newest) {
    (old self).is_answered(command, result) and @has_obeyed(old self, id, command, stored)
  } else {
    result is :reply(:refused(_))
      and identical(@sessions, old @sessions)
      and identical(@registration, old @registration)
  }

  cause = Cause.request(@sessions.by_id[id].name, request.words)
  movers = @movers(id, request.command)
  before = @snapshot(movers)
  answer = @run(id, request.command, stored) catch refusal {
    @enter(cause, refusal: refusal)
    return :reply(:refused(refusal))
  }

  if answer is :save(save) {
    @saving[save.piston] = Storer { id, number: request.number, cause }
  }

  if request.command is not some(:ping | :poll(_)) {
    after = @snapshot(movers)
    proof movers_show_all(old @sessions, @sessions, before.sessions, after.sessions)
    proof movers_show_all(@sessions, old @sessions, after.sessions, before.sessions)
    @enter(cause, Moves.between(before, after))
  }

  answer
}

// The sessions whose keys this command might move. To compare the rest would slow every request.
fn Organ.movers(self, id: SessionId, command: Command?) -> List<SessionId> {
  claim if @sessions.by_id.has(id) { result.has(id) }
  claim if command is some(:change(:unlatch(_) | :bye)) {
    every other, session in @sessions.by_id { session.caught.is_empty() or result.has(other) }
  }

  if command is not some(:change(:unlatch(_) | :bye)) { return [id] }
  @sessions.by_id.filter_map((other, session) => {
    if other == id or not session.caught.is_empty() { other } else { none }
  })
}

// A console that has said `bye` is left out.
fn Organ.snapshot(self, ids: [SessionId]) -> Snapshot {
  claim every id: SessionId {
    if ids.has(id) {
      identical(result.sessions.get(id), @sessions.by_id.get(id))
    } else {
      not result.sessions.has(id)
    }
  }

  var sessions = Map<SessionId, Session>()
  for id in ids {
    if @sessions.by_id.get(id) is some(session) { sessions[id] = session }
  }

  Snapshot { sessions, drawn: @registration.drawn, sounding: @sounding }
}

// An entry is timed by the organ's clock.
fn Organ.enter(
  edit self,
  take cause: Cause,
  take moves: Moves = Moves {},
  take refusal: Refusal? = none,
) {
  // **Keeping the history changes nothing else.**
  claim identical(self, Organ { ..old self, history: @history })
  claim @history.all.last() is some(entry)
    and @history.all == old @history.all + [entry]
    and entry.cause == cause
    and entry.refusal == refusal
    and entry.moves == moves

  pressures = pressures_under(moves, @layout.value, @wind)
  @history.add(Entry { ms: (@caught_up_at() - @started).ms(), cause, refusal, moves, pressures })
}

// The pressure in each bellows that feeds a pipe that moved, in the layout's order.
fn pressures_under(moves: Moves, layout: Layout, wind: Wind) -> List<(BellowsId, Int)> {
  var is_feeding = List.filled(layout.bellows.size, false), pressures = List<(BellowsId, Int)>()
  for pipe in moves.silent { is_feeding[Int(layout.ranks[pipe.rank].bellows)] = true }
  for pipe in moves.speak { is_feeding[Int(layout.ranks[pipe.rank].bellows)] = true }
  for id: BellowsId, _ in layout.bellows {
    if is_feeding[Int(id)] { pressures.push((id, wind.gauge(id).pressure)) }
  }

  pressures
}
