// What the scenes share. A scene runs the real main on a simulated network, disk and clock, where
// an exchange takes 3 ms.
import server/scenarios { udp_connect_to, wait, write_bytes }
import ../main
import ../replay { Replay }
import ../village

pub fn with_server(timeout: Str = "3s", organ: Str = village.file, scenario: fn()) {
  scenarios.run(
    main.main,
    settings: ["--listen", "127.0.0.1:8090", "--organ", "organ.json", "--timeout", timeout],
    files: [("organ.json", organ)],
    scenario,
  )
}

// Sends a datagram from the named socket, unless it's empty, and returns the next one to arrive.
pub fn exchange(socket: Str, text: Str) -> Text {
  write_bytes(socket, text, 100ms).bytes().utf8_lossy()
}

pub data Client { name: Text, token: Text, number: Int = 0 }

// Begins a session from a new socket, which has the console's name.
pub fn connect(name: Str) -> Client {
  udp_connect_to(name, 8090)
  say_hello(name)
}

// Begins a session from a socket that's open already, as a console does after a reboot.
pub fn say_hello(name: Str) -> Client {
  reply = exchange(name, "hello pipe-organ-action/1 {name}")
  Client { name, token: reply.trim().strip_prefix("ok ") else panic("no welcome: {reply}") }
}

// ## Sending

// Sends a request under any number, and returns the next datagram, which is empty if none comes.
pub fn Client.exchange_as(self, number: Int, command: Str) -> Text {
  exchange(@name, "{@token} {number} {command}")
}

// Sends nothing, and returns the next datagram, which is empty if none comes.
pub fn Client.listen(self) -> Text { exchange(@name, "") }

// Sends a request under any number, and returns its reply without that number.
pub fn Client.send_as(self, number: Int, command: Str) -> Text {
  reply = @exchange_as(number, command)
  reply.strip_prefix("{number} ") else panic("not the reply to {number}: {reply}")
}

pub fn Client.send(edit self, command: Str) -> Text {
  @number += 1
  @send_as(@number, command)
}

// Sends commands that have to succeed.
pub fn Client.play(edit self, commands: [Str]) {
  for command in commands { expect @send(command) == "ok\n" }
}

// Sends a store to a slow disk, and doesn't wait for it.
pub fn Client.begin_store(edit self, piston: Int) {
  @number += 1
  expect @exchange_as(@number, "store {piston}") == ""
}

// Sends a request twice a second until it's answered, as a console that waits for replies does.
pub fn Client.insist(edit self, command: Str) -> Text {
  @number += 1
  for _ in 0..60 {
    reply = @exchange_as(@number, command).trim_prefix("{@number} ")
    if reply is not "" | "busy\n" { return copy reply }
    wait(500ms)
  }

  panic("no answer to {command}")
}

// ## Sending a request, and reading its reply in another form

// It has to succeed.
pub fn Client.lines_after_ok(edit self, command: Str) -> List<Text> {
  lines = @send(command).lines().map(line => copy line)
  expect lines[0] == "ok"
  copy lines[1..]
}

// The reply is on one line, with " / " between its own. Each entry's time is masked as T, and a
// pressure that isn't its bellows' full one as P.
pub fn Client.masked_reply(edit self, command: Str) -> Text {
  @send(command)
    .lines()
    .map(line => {
      var words = line.split(' ').map(word => copy word)
      if words[0] is "request" | "vanish" { words[2] = "T" }
      if words[0] == "wind" and line is not "wind main 800" | "wind swell-box 950" {
        words[2] = "P"
      }

      words.join(" ")
    })
    .join(" / ")
}

// The reply has to come in parts.
pub fn Client.joined_parts(edit self, command: Str) -> Text {
  var received = @send(command), reply = ""
  for _ in 0..10 { received.add(@listen()) }

  for part in received.split_text("{@number} part ") { reply.add(part.cut('\n').1 else "") }

  reply
}

// ## What several files of scenes share

pub data Reader { client: Client, replay: Replay = Replay {} }

pub fn Client.follow(edit self, edit replay: Replay) {
  replay.apply(@lines_after_ok("history {replay.at}"))
}

// `a` has played middle C and let go, and `b`, which is a toe stud, has caught it.
pub fn catch_middle_c() -> (Client, Client) {
  var a = connect("a"), b = connect("b")
  a.play(["on principal-8", "press great 60"])
  b.play(["latch great"])
  a.play(["release great 60"])
  (a, b)
}
