// The organ, used as src/server.stet uses it, but with no network, and a disk that saves at once.
import ./organ { Organ }
import ./protocol
import ./registration { Combination }
import ./sessions { SessionId }

pub data Client { id: SessionId, number: Int = 0 }

pub data Bench {
  organ: Organ,
  now: MonotonicTime,
  clients: Map<Text, Client> = Map(),
  disk: Map<Int, Combination> = Map(),
  hellos: Int = 0,
}

pub fn Bench.hello(edit self, name: Str) {
  @hellos += 1
  id = SessionId { address: name, token: @hellos.zero_pad(protocol.token_size) }
  _ = @organ.catch_up(@now)
  expect @organ.greet(id, name, @now).text() == "ok {id.token}\n"
  @clients[name] = Client { id }
}

// Sends a request under any number, and returns its reply.
pub fn Bench.send_as(edit self, id: SessionId, number: Int, command: Str) -> Text {
  some(:request(request)) = protocol.parse("{id.token} {number} {command}") else panic("no request")
  stored = if request.command is some(:recall(piston)) { @disk.get(piston) } else { none }
  _ = @organ.catch_up(@now)
  match @organ.answer(id, request, stored, @now) {
    :reply(reply) => reply.text()
    :save(save) => {
      @disk[save.piston] = save.combination
      expect @organ.finish_save(save.piston, :ok(""))
      "ok\n"
    }
  }
}

// Sends a console's next request, and returns the lines of its reply.
pub fn Bench.send(edit self, name: Str, command: Str) -> List<Text> {
  @clients[name].number += 1
  Client { id, number } = @clients[name]
  @send_as(id, number, command).lines().map(line => copy line)
}
