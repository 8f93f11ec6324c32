// Receives datagrams, hands them to the organ, and sends the replies.
import codec
import net
import shared_state { SharedState }
import tasks
import server/saved_state
import ./disk
import ./memory
import ./organ { Organ, tick }
import ./protocol { Reply, Request }
import ./sessions { SessionId }

pub locked port Instrument = SharedState<Organ>

data Datagram { sender: net.Peer, bytes: List<u8> }

// Time passes for the organ even when nobody sends anything.
type Event = datagram(Datagram) | silence

// Runs until it's canceled or the socket fails. Each event has a task, so a panic ends only that,
// unless src/memory.stet ends the program.
pub fn serve(socket: net.Socket) {
  // **No disk holds up a console.** Nothing here touches a file, the store or the log, each of
  // which can block the core. A change writes to the log only if it's asked to.
  claim never uses files
  claim never uses saved_state.Store
  claim never uses Log except [shared_state.change, memory.exit]
  claim shared_state.Tx.log_after_commit never called

  tasks.cancel_when(
    () => tasks.workers<Event>(
      limits: tasks.request_limits,
      () => next_event(socket),
      event => handle_event(socket, event),
    ),
    memory.watch,
  )
}

fn handle_event(socket: net.Socket, event: Event) {
  tasks.isolated(() => match event {
    :datagram(datagram) => handle_datagram(socket, datagram)
    :silence => let_time_pass()
  }) catch stop {
    memory.exit_if_to_blame(stop)
  }
}

fn next_event(socket: net.Socket) -> tasks.Next<Event> {
  var bytes = List<u8>()
  match tasks.limit_waits(tick, () => Udp.receive(socket, edit bytes, protocol.max_request_size)) {
    :ok(_, sender) => :ok(:datagram(Datagram { sender, bytes }))
    :timed_out | :refused => :ok(:silence)
    :closed | :canceled | :malformed => :done
  }
}

// Makes one change to the organ, at the present moment. Nobody can see it half done.
fn change_organ<R: Owned>(change: pure fn(edit Organ, MonotonicTime) -> R) -> R {
  claim before Organ.catch_up(now: at) { last Clock.monotonic returned time and time == at }

  // Nobody is dropped before a pause has been allowed for.
  claim before Organ.catch_up(now: at) {
    last Organ.allow_for_pause(now: allowed) returned _ and allowed == at
  }

  (vanished, outcome) = shared_state.change(Instrument, (organ, _) => {
    now = Clock.monotonic()
    organ.allow_for_pause(now)
    names = organ.catch_up(now).map(session => session.name)
    (names, change(edit organ, now))
  })

  for name in vanished { disk.log("console {name} vanished") }

  outcome
}

// It looks first, since a change copies every session, and a flood of noise mustn't pay for that.
fn let_time_pass() {
  now = Clock.monotonic()
  if shared_state.read(Instrument, organ => organ.is_behind(now)) {
    change_organ((_, _) => {})
  }
}

fn handle_datagram(socket: net.Socket, datagram: Datagram) {
  // No hello or request meets a console that's past its deadline, or wind that's out of date.
  claim before Organ.greet(now: at) {
    last Organ.catch_up(now: caught_up) returned _ and caught_up == at
  }

  claim before Organ.answer(now: at) {
    last Organ.catch_up(now: caught_up) returned _ and caught_up == at
  }

  // A stream of other datagrams leaves no silence, so time has to pass for those too.
  message = protocol.parse(datagram.bytes) else return let_time_pass()
  address = "{datagram.sender.endpoint() else panic("a UDP sender has an address")}"
  match message {
    :hello(name) => {
      id = SessionId { address, token: codec.base64_url(Random.bytes(16)) }
      reply = change_organ((organ, now) => organ.greet(id, name, now))
      send(socket, datagram.sender, reply.text())
    }
    :request(request) => {
      id = SessionId { address, token: request.token }

      // Only the text is kept, since a reply can be over a megabyte.
      text = (handle_request(id, request) else return).text()
      for part in protocol.datagrams(request.number, text) { send(socket, datagram.sender, part) }
    }
  }
}

// Returns the reply, unless a newer session at that address could mistake it for one of its own.
fn handle_request(id: SessionId, request: Request) -> Reply? {
  // The combination that's written is the one that the organ handed over.
  claim before disk.ask_to_save(written) {
    last Organ.answer returned :save(save) and save == written
  }

  // The store's console is told what came of that, now or when it asks again.
  claim before Organ.finish_save(piston: piston, reply: kept) {
    last disk.ask_to_save(written) returned reply and kept == reply and piston == written.piston
  }

  claim after disk.ask_to_save(_) returned _ { Organ.finish_save called }
  claim if result is some(given) {
    (last Organ.answer returned :reply(reply) and given == reply)
      or (last disk.ask_to_save returned reply and given == reply)
  }

  stored = if request.command is some(:recall(piston)) { disk.stored_on(piston) } else { none }
  match change_organ((organ, now) => organ.answer(id, request, stored, now)) {
    :reply(reply) => reply
    :save(save) => {
      reply = disk.ask_to_save(save)
      is_awaited = change_organ((organ, _) => organ.finish_save(save.piston, reply))
      if is_awaited { reply } else { none }
    }
  }
}

// If this fails the console asks again, as it does when a reply is lost on the way.
fn send(socket: net.Socket, to: net.Peer, bytes: [u8]) { _ = Udp.reply(socket, to, bytes) }
