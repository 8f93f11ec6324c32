// The whole instrument, and what each message does to it. Nothing here waits or reads the clock.
import ./sessions { Session, SessionId, Sessions }
import ./layout { Layout }
import ./names { Name }
import ./protocol { Command, Refusal, Request }
import ./reports

pub type Organ { layout: Frozen<Layout>, sessions: Sessions }

pub fn Organ.new(take layout: Layout, timeout: Duration) -> Organ {
  Organ { layout: Frozen.of(layout), sessions: Sessions(timeout) }
}

// Brings the organ up to the present, and returns the consoles that vanished on the way. Call it
// before each message.
pub fn Organ.catch_up(edit self, now: MonotonicTime) -> List<Session> { @sessions.expire(now) }

pub fn Organ.greet(edit self, id: SessionId, name: Name, now: MonotonicTime) -> Text {
  @sessions.join(id, name, now) catch refusal { return refusal.reply() }
  "ok {id.token}\n"
}

// Returns the reply, without the request's number.
pub fn Organ.answer(edit self, address: Str, request: Request, now: MonotonicTime) -> Text {
  id = SessionId { address, token: request.token }
  match @sessions.turn(id, request.number) {
    :no_session => "no-session\n"
    :old => "old\n"
    :repeat(reply) => reply
    :early(missing) => "resend {missing}\n"
    :next => {
      reply = @run(id, request.command) catch refusal { refusal.reply() }
      @sessions.advance(id, reply, now)
      reply
    }
  }
}

fn Organ.run(edit self, id: SessionId, command: Command?) -> Text fails Refusal {
  match (command else fail :bad_command) {
    :ping => {}
    :bye => @sessions.leave(id)
    :layout => return "ok\ntimeout {@sessions.timeout.ms()}\n{reports.parts(@layout.value)}"
  }

  "ok\n"
}
