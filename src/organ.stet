// The whole instrument, and what each message does to it. Nothing here waits or reads the clock.
part meaning, proofs/organ

import shared_state { Visitor }
import ./action { Action, Key, Pipe, Reason, drawn_action, reaches }
import ./history {
  Cause, Entry, History, Moves, Snapshot, is_difference, keys_only_in, lists, only_in,
}
import ./layout { BellowsId, KeyboardId, Knob, KnobId, Layout, Note }
import ./names { Name }
import ./protocol { Change, Command, Numeral, Piston, Poll, Refusal, Request }
import ./registration { Combination, Registration, fits, governs }
import ./reports
import ./sessions { Session, SessionId, Sessions, held_is_pressed_or_caught, is_only_in }
import ./wind { Wind }

pub const tick = 100ms  // the longest that the organ goes without catching up, unless it's held up

const max_saves = 64  // at once, so that a stalled disk can't take up all of the server's tasks
const busy = "busy\n"

// The request that's owed a reply when a save ends. A reply doesn't name its session, so once a
// newer one has begun at that address, the reply is only given to a repeat of the request.
// `cause` is for the history, since the console may have gone by then.
data Storer { id: SessionId, number: Int, cause: Cause, is_superseded: Bool = false }

pub type Organ {
  layout: Frozen<Layout>,
  sessions: Sessions,
  registration: Registration = Registration(),
  sounding: Frozen<Set<Pipe>> = Frozen.of(Set()),  // so that a change can tell which pipes it moved
  wind: Wind,
  saving: Map<Piston, Storer> = Map(),
  started: MonotonicTime,
  history: History = History(),
}
  // **A pipe sounds exactly while a held key reaches it,** after every hello, request and expiry.
  claim is_in_step(@sounding.value, @layout.value, @registration, @sessions)

  // **Each bellows' demand is the sum over those pipes, each counted once.**
  claim @wind.is_for(@layout.value) and @wind.feeds(@layout.value, @sounding.keys())
  claim every method { identical(@layout, old @layout) }
  claim every method { @sessions.timeout == (old @sessions).timeout }

// A held key reaches this pipe, through the couplers and stops that are on.
spec fn sounds(layout: Layout, registration: Registration, sessions: Sessions, pipe: Pipe) -> Bool {
  any reason: Reason {
    sessions.is_held(reason.key) and reaches(drawn_action(layout, registration.drawn), reason, pipe)
  }
}

spec fn is_in_step(
  pipes: Set<Pipe>,
  layout: Layout,
  registration: Registration,
  sessions: Sessions,
) -> Bool {
  every pipe: Pipe {
    pipes.has(pipe) == sounds(layout, registration, sessions, pipe)
  }
}

pub fn Organ.new(take layout: Layout, timeout: Duration, now: MonotonicTime) -> Organ {
  wind = Wind(layout, now)
  Organ { layout: Frozen.of(layout), sessions: Sessions(timeout), wind, started: now }
}

pub fn Organ.visit_tables(edit self, edit visitor: Visitor) {
  claim identical(self, Organ { ..old self, history: @history })
    and @history.all == old @history.all

  @history.visit_tables(edit visitor)
}

// If the organ has missed a whole tick it was held up, and couldn't hear its consoles. Call this
// before catching up. The first tick still counts, since the organ may have been listening, and so
// no run of pauses can keep a console forever.
pub fn Organ.allow_for_pause(edit self, now: MonotonicTime) {
  spec caught_up = (old @wind).time

  // **No pause costs a console more than 200 ms, or gives it more time than it had left.**
  claim every id, was in (old @sessions).by_id {
    left = was.expires_at - caught_up
    @sessions.deadline(id) is some(deadline)
      and if caught_up <= now { now + (left - 200ms) <= deadline <= now + left }
  }

  // Ordinary time always counts, and so does some of each pause.
  claim every id, was in (old @sessions).by_id {
    @sessions.deadline(id)
      == was.expires_at + if now - caught_up <= 200ms { 0s } else { now - caught_up - 100ms }
  }

  // Only deadlines move.
  claim identical(self, Organ { ..old self, sessions: @sessions })
  claim @sessions.differs_only_in_deadlines(old @sessions)

  pause = now - @wind.time - tick
  if pause > tick {
    @sessions.postpone(pause)
    proof same_keys_same_pipes(
      @sounding.value,
      @layout.value,
      @registration,
      old @sessions,
      @sessions,
    )
  }
}

// Brings the organ up to the present, and returns the sessions that ran out on the way. Call it
// before each message.
pub fn Organ.catch_up(edit self, now: MonotonicTime) -> List<Session> {
  // **No stuck notes.** A key is still held only if its console is in time, and either presses it
  // or had it caught by a console that's in time too.
  claim every id: SessionId {
    every key: Key {
      @sessions.holds(id, key)
        == ((old @sessions).is_alive(id, now)
          and ((old @sessions).presses(id, key) or any latcher: SessionId {
            (old @sessions).has_caught(latcher, id, key) and (old @sessions).is_alive(latcher, now)
          }))
    }
  }

  // Those keep their deadlines and latches, the rest are gone, no knob moves, and every save goes
  // on.
  claim every id: SessionId {
    if (old @sessions).is_alive(id, now) {
      @sessions.has_kept(id, old @sessions)
    } else {
      not @sessions.by_id.has(id)
    }
  }

  claim every latcher: SessionId {
    every holder: SessionId {
      every key: Key {
        @sessions.has_caught(latcher, holder, key)
          == ((old @sessions).has_caught(latcher, holder, key)
            and (old @sessions).is_alive(latcher, now)
            and (old @sessions).is_alive(holder, now))
      }
    }
  }

  claim identical(self, Organ {
    ..old self,
    sessions: @sessions,
    sounding: @sounding,
    wind: @wind,
    history: @history,
  })

  // **They share one entry,** unless no key comes up.
  claim if @sessions.has_same_keys(old @sessions) {
    @has_no_news(old self)
  } else {
    @has_entered(old self, :vanish, none)
  }

  var vanished = List<Session>()

  // All that have run out since the last call stop drawing air at the first one's deadline. To work
  // out the pipes again for each could stall a large organ until live consoles ran out too.
  if @sessions.first_deadline() is some(deadline) and deadline <= now {
    @wind.run_until(deadline)
    sounded = @sounding
    before = @sessions.by_id.filter((_, session) => {
      session.expires_at <= now or not session.caught.is_empty()
    })

    vanished = @sessions.expire(now)
    @sounding = supply_wind(edit @wind, @layout.value, @registration, @sessions)
    proof fewer_keys_fewer_pipes(
      sounded.value,
      @sounding.value,
      @layout.value,
      @registration,
      old @sessions,
      @sessions,
    )
    up = keys_only_in(before, @sessions.by_id)
    proof movers_show_all(old @sessions, @sessions, before, @sessions.by_id)
    prove every name: Name {
      every key: Key { not @sessions.alone_has(old @sessions, name, key) }
    }

    prove every name: Name {
      every key: Key {
        lists(up, name, key) == (old @sessions).alone_has(@sessions, name, key)
      }
    }

    prove if not up.is_empty() { not @sessions.has_same_keys(old @sessions) } by {
      prove lists(up, up[0].console, up[0].keys[0])
    }

    prove every id, session in (old @sessions).by_id {
      every key: Key {
        if session.holds(key) and not @sessions.holds(id, key) { lists(up, session.name, key) }
      }
    }

    prove if up.is_empty() { @sessions.has_same_keys(old @sessions) }

    if not up.is_empty() {
      @enter(:vanish, Moves { up, silent: only_in(sounded.value, @sounding.value) })
    }
  }

  @wind.run_until(now)
  proof held_is_pressed_or_caught(@sessions)
  vanished
}

pub fn Organ.is_behind(self, now: MonotonicTime) -> Bool { now - @wind.time >= 1ms }

pub fn Organ.greet(edit self, id: SessionId, name: Name, now: MonotonicTime) -> Text {
  // A new console has one timeout in which to make a request. It's refused only if the organ is
  // full of consoles that are in use.
  claim if result.starts_with("ok ") {
    @sessions.deadline(id) == now + @sessions.timeout
  } else {
    identical(self, old self) and @sessions.is_full()
  }

  // It moves no key or knob, and no console that has made a request loses its place or its time.
  claim @sessions.is_played_as(old @sessions)
  claim identical(self, Organ { ..old self, sessions: @sessions, saving: @saving })
  claim every other, session in (old @sessions).by_id {
    identical(@sessions.by_id.get(other), session)
      or (session.last_number == 0 and (old @sessions).by_id.size >= 256)
  }

  // Every save goes on, and just those from this address are superseded.
  claim if result.starts_with("ok ") {
    every piston: Piston {
      @saving.get(piston) == (old @saving).get(piston).map(storer => Storer {
        ..storer,
        is_superseded: storer.is_superseded or storer.id.address == id.address,
      })
    }
  }

  @sessions.join(id, name, now) catch refusal { return refusal.reply() }
  for _, edit storer in @saving {
    if storer.id.address == id.address { storer.is_superseded = true }
  }

  "ok {id.token}\n"
}

// A combination that has to reach the disk before its request is answered.
pub data Save { piston: Piston, combination: Combination }

// A reply doesn't include its request's number.
pub type Answer = reply(Text) | save(Save)

// The request is a store that's still being saved, or it's next and can't begin until a save ends.
spec fn Organ.awaits_disk(self, id: SessionId, request: Request) -> Bool {
  match @sessions.turn(id, request.number) {
    :old | :repeat(_) => any _, storer in @saving {
      storer.id == id and storer.number == request.number
    }
    :next => @must_wait(request.command)
    :early(_) | :no_session => false
  }
}

// `stored` is what the piston holds, if the request is to recall one.
pub fn Organ.answer(
  edit self,
  id: SessionId,
  request: Request,
  stored: Combination?,
  now: MonotonicTime,
) -> Answer {
  spec is_waiting = (old self).awaits_disk(id, request)
  spec is_due = (old @sessions).turn(id, request.number) is :next and not is_waiting

  // **A slow disk never costs a console its session,** as long as it goes on asking. Only its
  // deadline moves.
  claim if is_waiting {
    result == :reply(busy)
      and @sessions.is_renewed(id, now, old @sessions)
      and identical(self, Organ { ..old self, sessions: @sessions })
  }

  // Any other request that's repeated, late or early changes nothing, so it can't keep a console
  // alive.
  claim if not is_due and not is_waiting { identical(self, old self) }

  // The rest use up their numbers, and except for `bye`, give their consoles one more timeout.
  claim if is_due {
    if request.command is some(:change(:bye)) {
      not @sessions.by_id.has(id)
    } else {
      @sessions.deadline(id) == now + @sessions.timeout
        and @sessions.by_id[id].last_number == request.number
    }
  }

  // **No request touches another console's keys or deadline,** except to catch or free keys.
  claim spares_others(old @sessions, @sessions, id, request.command)

  // **`unlatch` never cuts off a key that anyone is still pressing.**
  claim if request.command is some(:change(:unlatch(_))) {
    cuts_off_no_finger(old @sessions, @sessions)
  }

  // **A key that wasn't caught comes up when it's released.**
  claim if is_due
      and request.command is some(:change(:release(keyboard, notes)))
      and has_keys(@layout.value, keyboard, notes) {
    lifts_just_the_uncaught(@layout.value, old @sessions, @sessions, id, keyboard, notes)
  }

  // **A valid command does what it means, and any other is refused and moves nothing.**
  claim if is_due {
    if request.command is some(command)
        and is_valid(@layout.value, command, stored, old @history.newest) {
      (old self).is_answered(command, result) and @has_obeyed(old self, id, command, stored)
    } else {
      result is :reply(reply)
        and reply.starts_with("error ")
        and @sessions.is_played_as(old @sessions)
        and identical(@registration, old @registration)
    }
  }

  // **A store is busy until its save ends,** whatever its console has sent since.
  claim every piston: Piston {
    if result is :save(save) and save.piston == piston {
      cause = Cause.request((old @sessions).by_id[id].name, request.words)
      @saving.get(piston) == Storer { id, number: request.number, cause }
    } else {
      @saving.get(piston) == (old @saving).get(piston)
    }
  }

  // Meanwhile, nobody recalls that piston's old combination, or races to store another.
  claim if request.command is some(:recall(piston) | :store(piston, _))
      and (old @saving).has(piston) {
    result is :reply(_) and identical(@registration, old @registration)
  }

  // **Whatever it moves is in one entry.** Only a poll or a `ping` that isn't refused has none.
  claim if is_due {
    @has_entered_request(old self, (old @sessions).by_id[id].name, request, result)
  }

  // Only time moves air.
  claim @wind.has_same_air(old @wind)

  match @sessions.turn(id, request.number) {
    :no_session => :reply("no-session\n")
    :old | :repeat(_) if @is_saving_for(id, request.number) => @keep_waiting(id, now)
    :old => :reply("old\n")
    :repeat(reply) => :reply(reply)
    :early(missing) => :reply("resend {missing}\n")
    :next if @must_wait(request.command) => @keep_waiting(id, now)
    :next => {
      console = @sessions.by_id[id].name
      answer = @run_and_enter(id, console, request, stored)
      spec after_command = @sessions

      // The command leaves the numbering alone, and only `bye` ends the session.
      prove if request.command is some(:change(:bye)) {
        not @sessions.by_id.has(id)
      } else {
        @sessions.by_id.get(id) is some(session) and session.last_number + 1 == request.number
      }

      @sessions.advance(id, if answer is :reply(reply) { reply } else { busy }, now)
      if request.command is some(:store(piston, _)) {
        match answer {
          :save(_) => {
            cause = Cause.request(console, request.words)
            @saving[piston] = Storer { id, number: request.number, cause }
          }
          :reply(refusal) => @sessions.keep_receipt(id, request.number, refusal)
        }
      }

      prove @sessions.is_played_as(after_command)
      prove @sessions.differs_only_in(id, after_command)
      proof same_keys_same_moves(old @sessions, after_command, @sessions)
      prove spares_others(old @sessions, @sessions, id, request.command)
      proof same_keys_same_play(
        @layout.value,
        old @sessions,
        after_command,
        @sessions,
        id,
        request.command,
      )
      proof playing_does_no_harm(@layout.value, old @sessions, @sessions, id, request.command)
      proof same_keys_same_pipes(
        @sounding.value, @layout.value, @registration, after_command, @sessions,
      )
      answer
    }
  }
}

// The delay is the organ's own, so it doesn't count against the console.
fn Organ.keep_waiting(edit self, id: SessionId, now: MonotonicTime) -> Answer {
  @sessions.renew(id, now)
  :reply(busy)
}

fn Organ.is_saving_for(self, id: SessionId, number: Int) -> Bool {
  @saving.any((_, storer) => storer.number == number and storer.id == id)
}

// A piston that's being saved isn't recalled or stored, so its requests take effect in order.
// Nothing else waits for the disk.
fn Organ.must_wait(self, command: Command?) -> Bool {
  claim if result {
    (command is some(:recall(piston) | :store(piston, _)) and @saving.has(piston))
      or (command is some(:store(_, _)) and @saving.size >= 64)
  }

  match command {
    some(:recall(piston)) => @saving.has(piston)
    some(:store(piston, _)) => @saving.has(piston) or @saving.size >= max_saves
    else => false
  }
}

// Call this once for each Save, however it ended. Returns whether to send the reply now.
pub fn Organ.finish_save(
  edit self,
  id: SessionId,
  number: Int,
  piston: Piston,
  reply: Str,
) -> Bool {
  claim (old @saving).get(piston) is some(storer) and result == not storer.is_superseded

  // A repeat of the store now gets its own reply, even if later requests have been carried out.
  claim if (old @sessions).turn(id, number) is :old | :repeat(_) {
    @sessions.turn(id, number) == :repeat(reply)
  }

  // It frees just that piston, and moves no key, knob or deadline.
  claim every other: Piston {
    @saving.get(other) == if other == piston { none } else { (old @saving).get(other) }
  }

  claim identical(self, Organ {
    ..old self,
    sessions: @sessions,
    saving: @saving,
    history: @history,
  })

  claim @sessions.is_played_as(old @sessions)
  claim every other: SessionId { @sessions.deadline(other) == (old @sessions).deadline(other) }

  // Nor can it have a request carried out twice, or skipped.
  claim @sessions.differs_only_in(id, old @sessions)
  claim @sessions.by_id.get(id)?.last_number == (old @sessions).by_id.get(id)?.last_number

  // A store is entered again if its save failed, and only then.
  claim if reply.starts_with("error ") {
    @has_entered(old self, (old @saving)[piston].cause, reply)
  } else {
    @has_no_news(old self)
  }

  storer = @saving.swap_remove(piston) else panic("that piston isn't being saved")
  @sessions.keep_receipt(id, number, reply)
  if reply.starts_with("error ") { @enter(storer.cause, error: copy reply) }
  not storer.is_superseded
}

// Carries out a command or refuses it, and tells the history.
fn Organ.run_and_enter(
  edit self,
  id: SessionId,
  console: Name,
  request: Request,
  stored: Combination?,
) -> Answer {
  proved require @sessions.by_id.get(id)?.name == console

  claim @has_entered_request(old self, console, request, result)
  claim keeps_to_itself(old @sessions, @sessions, id, request.command)
  claim if request.command is some(command)
      and is_valid(@layout.value, command, stored, old @history.newest) {
    (old self).is_answered(command, result) and @has_obeyed(old self, id, command, stored)
  } else {
    result is :reply(reply)
      and reply.starts_with("error ")
      and identical(@sessions, old @sessions)
      and identical(@registration, old @registration)
  }

  cause = Cause.request(console, request.words)
  movers = @movers(id, request.command)
  before = @snapshot(movers)
  answer = @run(id, request.command, stored) catch refusal {
    @enter(cause, error: refusal.reply())
    return :reply(refusal.reply())
  }

  if request.command is not some(:ping | :poll(_)) {
    after = @snapshot(movers)
    proof movers_show_all(old @sessions, @sessions, before.sessions, after.sessions)
    proof movers_show_all(@sessions, old @sessions, after.sessions, before.sessions)
    @enter(cause, Moves.between(before, after))
  }

  answer
}

// The sessions whose keys this command might move. To compare the rest would slow every request.
fn Organ.movers(self, id: SessionId, command: Command?) -> List<SessionId> {
  claim if @sessions.by_id.has(id) { result.has(id) }
  claim if command is some(:change(:unlatch(_) | :bye)) {
    every other, session in @sessions.by_id { session.caught.is_empty() or result.has(other) }
  }

  if command is not some(:change(:unlatch(_) | :bye)) { return [id] }
  @sessions.by_id.filter_map((other, session) => {
    if other == id or not session.caught.is_empty() { other } else { none }
  })
}

// A console that has said `bye` is left out.
fn Organ.snapshot(self, ids: [SessionId]) -> Snapshot {
  claim every id: SessionId {
    if ids.has(id) {
      identical(result.sessions.get(id), @sessions.by_id.get(id))
    } else {
      not result.sessions.has(id)
    }
  }

  var sessions = Map<SessionId, Session>()
  for id in ids {
    if @sessions.by_id.get(id) is some(session) { sessions[id] = session }
  }

  Snapshot { sessions, drawn: @registration.drawn, sounding: @sounding }
}

// An entry goes by the wind's clock, which counts whole milliseconds from the start.
fn Organ.enter(
  edit self,
  take cause: Cause,
  take moves: Moves = Moves {},
  take error: Text? = none,
) {
  // **Keeping the history changes nothing else.**
  claim identical(self, Organ { ..old self, history: @history })
  claim @history.all.last() is some(entry)
    and @history.all == old @history.all + [entry]
    and entry.cause == cause
    and entry.error == error
    and entry.moves == moves

  pressures = pressures_under(moves, @layout.value, @wind)
  @history.add(Entry { ms: (@wind.time - @started).ms(), cause, error, moves, pressures })
}

// The pressure in each bellows that feeds a pipe that moved, in the layout's order.
fn pressures_under(moves: Moves, layout: Layout, wind: Wind) -> List<(BellowsId, Int)> {
  var is_feeding = List.filled(layout.bellows.size, false), pressures = List<(BellowsId, Int)>()
  for pipe in moves.silent { is_feeding[Int(layout.ranks[pipe.rank].bellows)] = true }
  for pipe in moves.speak { is_feeding[Int(layout.ranks[pipe.rank].bellows)] = true }
  for id: BellowsId, _ in layout.bellows {
    if is_feeding[Int(id)] { pressures.push((id, wind.gauge(id).pressure)) }
  }

  pressures
}

// A command that's refused changes nothing.
fn Organ.run(edit self, id: SessionId, command: Command?, stored: Combination?) -> Answer
    fails Refusal {
  claim succeeds
    == (command is some(given) and is_valid(@layout.value, given, stored, @history.newest))
  claim if fails { identical(self, old self) }
  claim if succeeds and command is some(given) {
    (old self).is_answered(given, result) and @has_obeyed(old self, id, given, stored)
  }

  claim if succeeds { keeps_to_itself(old @sessions, @sessions, id, command) }

  match (command else fail :bad_command) {
    :ping => {}
    :poll(poll) => return :reply("ok\n{@report(poll)}")
    :change(change) => @apply(id, change)
    :recall(_) => {
      @registration.recall(@layout.value, stored else fail :empty_piston)
      @sounding = supply_wind(edit @wind, @layout.value, @registration, @sessions)
    }
    :store(piston, keyboard) =>
      return :save(Save { piston, combination: @registration.capture(@layout.value, keyboard) })
  }

  :reply("ok\n")
}

fn Organ.apply(edit self, id: SessionId, change: Change) fails Refusal {
  claim succeeds == is_valid(@layout.value, :change(change), none, @history.newest)
  claim if fails { identical(self, old self) }
  claim if succeeds { @has_obeyed(old self, id, :change(change), none) }
  claim if succeeds {
    keeps_to_itself(old @sessions, @sessions, id, :change(change))
  }

  match change {
    :press(keyboard, notes) => @sessions.press(id, @keys_named(keyboard, notes))
    :release(keyboard, notes) => @sessions.release(id, @keys_named(keyboard, notes))
    :latch(keyboard) => @sessions.latch(id, @keyboard_named(keyboard))
    :unlatch(keyboard) => @sessions.unlatch(@keyboard_named(keyboard))
    :on(knobs) => @registration.draw(@layout.value, knobs)
    :off(knobs) => @registration.retire(@layout.value, knobs)
    :cancel => @registration.cancel()
    :bye => @sessions.leave(id)
  }

  @sounding = supply_wind(edit @wind, @layout.value, @registration, @sessions)
}

fn Organ.keyboard_named(self, name: Name) -> KeyboardId fails Refusal {
  @layout.find_keyboard(name) else fail :no_such_keyboard(name)
}

fn Organ.keys_named(self, name: Name, notes: [Note]) -> Set<Key> fails Refusal {
  claim succeeds == has_keys(@layout.value, name, notes)
  claim if succeeds {
    every key: Key {
      result.has(key) == is_listed(@layout.value, key, name, notes)
    }
  }

  keyboard = @keyboard_named(name)
  compass = @layout.keyboards[keyboard].compass
  if notes.first_where(note => not compass.has(note)) is some(note) { fail :no_such_key(note) }
  Set.of(notes.map(note => Key { keyboard, note }))
}

fn Organ.pipe_named(self, name: Name, note: Note) -> Pipe fails Refusal {
  rank = @layout.find_rank(name) else fail :no_such_rank(name)
  if not @layout.ranks[rank].compass.has(note) { fail :no_such_pipe(note) }
  Pipe { rank, note }
}

fn Organ.entry_named(self, numeral: Numeral) -> Size fails Refusal {
  if numeral.to_int() is some(number) and 0 <= number <= @history.newest { return number }
  fail :no_such_entry(numeral)
}

fn Organ.action(self) -> Action { Action(@layout.value, @registration.drawn) }

// Works out the sounding pipes afresh from the keys and knobs, so that none can be left on, and has
// the wind feed them. This takes an Organ's fields, since they aren't a valid Organ meanwhile.
fn supply_wind(
  edit wind: Wind,
  layout: Layout,
  registration: Registration,
  sessions: Sessions,
) -> Frozen<Set<Pipe>> {
  claim is_in_step(result.value, layout, registration, sessions)
  claim wind.feeds(layout, result.keys()) and wind.has_same_air(old wind)

  sounding = Action(layout, registration.drawn).sounding(sessions.held_keys().keys())
  wind.supply(layout, sounding)
  Frozen.of(sounding)
}

fn Organ.report(self, poll: Poll) -> Text fails Refusal {
  claim if succeeds and poll is :why(rank, note) {
    result.is_empty() == not @is_sounding(rank, note)
  }

  match poll {
    :layout => "timeout {@sessions.timeout.ms()}\n{reports.parts(@layout.value)}"
    :drawn => reports.knobs(@layout.value, @registration.drawn)
    :pipes => reports.pipes(@layout.value, @sounding.keys())
    :wind => reports.gauges(@layout.value, @wind)
    :why(rank, note) => reports.why(@layout.value, @action(), @sessions, @pipe_named(rank, note))
    :history(after) => reports.page(@layout.value, @history.page(@entry_named(after)))
    :state => reports.state(@layout.value, @history.newest, @state())
  }
}

// The moves that would bring an organ at rest to how this one is.
fn Organ.state(self) -> Moves {
  // **It has just what's held, drawn and sounding.**
  claim every name: Name {
    every key: Key {
      lists(result.down, name, key) == @sessions.is_held_by(name, key)
    }
  }

  claim is_difference(result.on, @registration.drawn, Set())
  claim is_difference(result.speak, @sounding.value, Set())
  claim result.up.is_empty() and result.off.is_empty() and result.silent.is_empty()

  Moves {
    down: keys_only_in(@sessions.by_id, Map()),
    on: @registration.drawn.keys(),
    speak: @sounding.keys(),
  }
}
