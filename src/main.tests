// These tests run the real main on a simulated network and clock. An exchange takes 3 ms there.
import tasks
import server/scenarios {
  DiskFault, main_host, checkpoint, power_loss, send_sigterm, set_disk_fault, start, udp_connect_to,
  wait, write_bytes, write_file,
}
import ./organ_file { with_stops_reversed }
import ./replay { Replay }
import ./village

with scenarios

fn with_server(timeout: Str = "3s", organ: Str = village.file, scenario: fn()) {
  scenarios.run(
    main,
    settings: ["--listen", "127.0.0.1:8090", "--organ", "organ.json", "--timeout", timeout],
    files: [("organ.json", organ)],
    scenario,
  )
}

// Sends a datagram from the named socket, unless it's empty, and returns the next one to arrive.
fn exchange(socket: Str, text: Str) -> Text {
  write_bytes(socket, text, 100ms).bytes().utf8_lossy()
}

type Client { name: Text, token: Text, number: Int = 0 }

// Begins a session from a new socket, which has the console's name.
fn connect(name: Str) -> Client {
  udp_connect_to(name, 8090)
  say_hello(name)
}

// Begins a session from a socket that's open already, as a console does after a reboot.
fn say_hello(name: Str) -> Client {
  reply = exchange(name, "hello pipe-organ-action/1 {name}")
  Client { name, token: reply.trim().strip_prefix("ok ") else panic("no welcome: {reply}") }
}

// Sends a request under any number, and returns the next datagram, which is empty if none comes.
fn Client.exchange_as(self, number: Int, command: Str) -> Text {
  exchange(@name, "{@token} {number} {command}")
}

// Sends nothing, and returns the next datagram, which is empty if none comes.
fn Client.listen(self) -> Text { exchange(@name, "") }

// Sends a request under any number, and returns its reply without that number.
fn Client.send_as(self, number: Int, command: Str) -> Text {
  reply = @exchange_as(number, command)
  reply.strip_prefix("{number} ") else panic("not the reply to {number}: {reply}")
}

fn Client.send(edit self, command: Str) -> Text {
  @number += 1
  @send_as(@number, command)
}

// Sends commands that have to succeed.
fn Client.play(edit self, commands: [Str]) {
  for command in commands { expect @send(command) == "ok\n" }
}

// Sends a store to a slow disk, and doesn't wait for it.
fn Client.begin_store(edit self, piston: Int) {
  @number += 1
  expect @exchange_as(@number, "store {piston}") == ""
}

// Sends a request twice a second until it's answered, as a console that waits for replies does.
fn Client.insist(edit self, command: Str) -> Text {
  @number += 1
  for _ in 0..60 {
    reply = @exchange_as(@number, command).trim_prefix("{@number} ")
    if reply is not "" | "busy\n" { return copy reply }
    wait(500ms)
  }

  panic("no answer to {command}")
}

// Each of the next three sends a request, and returns its reply in another form.

// It has to succeed.
fn Client.lines_after_ok(edit self, command: Str) -> List<Text> {
  lines = @send(command).lines().map(line => copy line)
  expect lines[0] == "ok"
  copy lines[1..]
}

// The reply is on one line, with " / " between its own. Each entry's time is masked as T, and a
// pressure that isn't its bellows' full one as P.
fn Client.masked_reply(edit self, command: Str) -> Text {
  @send(command)
    .lines()
    .map(line => {
      var words = line.split(' ').map(word => copy word)
      if words[0] is "request" | "vanish" { words[2] = "T" }
      if words[0] == "wind" and line is not "wind main 800" | "wind swell-box 950" {
        words[2] = "P"
      }

      words.join(" ")
    })
    .join(" / ")
}

// The reply has to come in parts.
fn Client.joined_parts(edit self, command: Str) -> Text {
  var received = @send(command), reply = ""
  for _ in 0..10 { received.add(@listen()) }

  for part in received.split_text("{@number} part ") { reply.add(part.cut('\n').1 else "") }

  reply
}

test "requests are carried out once each, and in order" {
  with_server(() => {
    console = connect("console")
    expect console.send_as(2, "ping") == "resend 1\n"
    expect console.send_as(1, "dance") == "error bad-command\n"
    expect console.send_as(1, "ping") == "error bad-command\n"
    expect console.send_as(2, "ping") == "ok\n"
    expect console.send_as(3, "ping") == "ok\n"
    expect console.send_as(1, "bye") == "error bad-command\n"
    expect console.send_as(2, "bye") == "old\n"
    expect console.send_as(Int.max_value(), "bye") == "resend 4\n"
    expect console.send_as(4, "bye") == "ok\n"
    expect console.send_as(5, "ping") == "no-session\n"
  })
}

test "a console that pings is kept, and a silent one is dropped" {
  with_server(() => {
    var console = connect("console")
    for _ in 0..3 {
      wait(2.5s)
      expect console.send("ping") == "ok\n"
    }

    since = checkpoint()
    wait(4.5s)
    expect since.was_logged("console console vanished")
    expect console.send("ping") == "no-session\n"
  })
}

test "a repeated poll gets its first reply, and doesn't keep its console alive" {
  with_server(() => {
    var a = connect("a"), b = connect("b")
    a.play(["on principal-8", "press great 60"])
    asked_at = checkpoint().at
    expect a.masked_reply("pipes") == "ok / principal 60"
    b.play(["press great 64"])
    repeats = [(1000, "ok\nprincipal 60\n"), (2000, "ok\nprincipal 60\n"), (3500, "no-session\n")]
    for (after_ms, reply) in repeats {
      wait(1ms * (asked_at + after_ms - checkpoint().at))
      expect a.send_as(3, "pipes") == reply
      b.play(["ping"])
    }

    expect b.masked_reply("pipes") == "ok / principal 64"
  })
}

test "a hello that was refused gets the place of a console that has said bye" {
  with_server("1m", () => {
    var consoles = List.filled_by(256, i => connect("console-{i}"))
    for edit console in consoles { console.play(["ping"]) }

    udp_connect_to("late", 8090)
    expect exchange("late", "hello pipe-organ-action/1 late") == "error too-many-consoles\n"
    consoles[100].play(["bye"])
    var late = say_hello("late")
    expect late.masked_reply("history 1") == "ok"
  })
}

test "a datagram of 8,192 bytes is carried out, and a longer one is ignored" {
  with_server(() => {
    var a = connect("a")
    a.play(["on principal-8"])
    expect exchange("a", "{a.token} 2 press great 60".pad_end(8193)) == ""
    expect exchange("a", "{a.token} 2 press great 64".pad_end(8192)) == "2 ok\n"
    expect a.send_as(3, "pipes") == "ok\nprincipal 64\n"
  })
}

test "a token works only from its own address" {
  with_server(() => {
    var console = connect("console")
    udp_connect_to("thief", 8090)
    expect exchange("thief", "{console.token} 1 bye") == "1 no-session\n"
    expect console.send("ping") == "ok\n"
  })
}

test "a stranger is never sent more than it sent" {
  with_server(() => {
    udp_connect_to("stranger", 8090)
    for shortest in ["hello pipe-organ-action/1 a", "{"a".repeat(22)} 1"] {
      expect 0 < exchange("stranger", shortest).size <= shortest.size
    }
  })
}

test "bytes that aren't text can't pass for a token, and draw a longer reply" {
  with_server(() => {
    udp_connect_to("stranger", 8090)
    datagram = concat([List.filled(7, u8(0xff)), "a 1"])
    expect write_bytes("stranger", datagram, 100ms).bytes().size <= datagram.size
  })
}

test "other protocols, and the server's own replies, get no reply" {
  with_server(() => {
    token = connect("console").token
    for text in ["hello", "hello other/1 a", "ok {token}\n", "1 no-session\n", "{token} 0 ping"] {
      expect exchange("console", text) == ""
    }
  })
}

test "a shutdown doesn't wait for a console" {
  with_server(() => {
    _ = connect("console")
    since = checkpoint()
    send_sigterm()
    expect since.exit_codes() == [0] and checkpoint().at - since.at < 1000
  })
}

test "a console can ask how the organ is built" {
  with_server(() => {
    var console = connect("console")
    lines = console.lines_after_ok("layout")
    expect lines[..2] == ["timeout 3000", "bellows main 800"]
    expect lines.has("rank celeste 48 96") and lines.has("keyboard pedal 36 67")
    expect lines.has("stop mixture great") and lines.has("coupler great-to-pedal pedal")
  })
}

test "a bad organ file or timeout stops the server from starting" {
  text = village.file.replace(`"plays": "great"`, `"plays": "choir"`)
  scenarios.run(main, autostart: false, files: [("bad.json", text)], () => {
    bad_file = scenarios.run_command("--listen 127.0.0.1:8090 --organ bad.json")
    expect bad_file.exit_code == 2 and bad_file.stderr.contains("there's no keyboard named choir")

    no_time = scenarios.run_command("--listen 127.0.0.1:8090 --organ bad.json --timeout 0s")
    expect no_time.exit_code == 2 and no_time.stderr.contains("--timeout must be more than 0s")
  })
}

// ## Keys and stops

test "stops and couplers change under a held chord" {
  with_server(() => {
    var console = connect("console")
    console.play(["press great 67 60 64"])
    expect console.lines_after_ok("pipes").is_empty()
    console.play(["on swell-to-great gamba-8 principal-8"])
    expect console.lines_after_ok("drawn") == ["principal-8", "gamba-8", "swell-to-great"]
    expect console.lines_after_ok("pipes") == ["principal 60 64 67", "gamba 60 64 67"]
    console.play(["off swell-to-great", "release great 64"])
    expect console.lines_after_ok("pipes") == ["principal 60 67"]
    console.play(["cancel"])
    expect console.lines_after_ok("pipes").is_empty() and console.lines_after_ok("drawn").is_empty()
  })
}

test "a borrowed pipe sounds until the last key that reaches it comes up" {
  with_server(() => {
    var console = connect("console")
    console.play(["on principal-8 octave-4 bass-8", "press great 48 60", "press pedal 60"])
    expect console.lines_after_ok("pipes") == ["principal 48 60 72"]
    console.play(["release great 60", "release pedal 60"])
    expect console.lines_after_ok("pipes") == ["principal 48 60"]
    console.play(["release great 48"])
    expect console.lines_after_ok("pipes").is_empty()
  })
}

test "a command with a mistake in it changes nothing" {
  with_server(() => {
    var console = connect("console")
    console.play(["on bass-8", "press pedal 36"])
    expect console.send("press pedal 67 68") == "error no-such-key 68\n"
    expect console.send("release pedal 36 35") == "error no-such-key 35\n"
    expect console.send("press choir 60") == "error no-such-keyboard choir\n"
    expect console.send("on subbass-16 tuba") == "error no-such-knob tuba\n"
    expect console.send("off bass-8 tuba") == "error no-such-knob tuba\n"
    for command in ["press pedal", "press pedal 40 128", "press pedal -1", "on", "cancel all", ""] {
      expect console.send(command) == "error bad-command\n"
    }

    expect console.lines_after_ok("pipes") == ["principal 36"]
  })
}

test "a console that vanishes or leaves takes only its own keys with it" {
  with_server(() => {
    var gone = connect("gone"), polite = connect("polite"), staying = connect("staying")
    gone.play(["on principal-8", "press great 60 62"])
    polite.play(["press great 60 64", "bye"])
    staying.play(["press great 60", "release great 62"])
    wait(2s)
    expect staying.lines_after_ok("pipes") == ["principal 60 62"]
    wait(1s)
    expect staying.lines_after_ok("pipes") == ["principal 60"]
    expect gone.send("press great 65") == "no-session\n"
  })
}

test "a late copy of a press doesn't undo its release" {
  with_server(() => {
    var console = connect("console")
    console.play(["on principal-8", "press great 60", "release great 60"])
    expect console.send_as(2, "press great 60") == "old\n"
    expect console.lines_after_ok("pipes").is_empty()
  })
}

test "a lost release can't leave a note stuck, even if its console goes on sending" {
  with_server(() => {
    var console = connect("console")
    console.play(["on principal-8", "press great 60"])
    for number in 4..8 {  // Request 3 was the release.
      wait(700ms)
      expect console.send_as(number, "ping") == "resend 3\n"
      expect console.send_as(2, "press great 60") == "ok\n"
    }

    wait(200ms)
    var monitor = connect("monitor")
    expect monitor.lines_after_ok("pipes").is_empty()
  })
}

test "consoles that play at the same time don't disturb one another" {
  with_server(() => {
    var clients = List.filled_by(3, i => connect("console-{i}"))
    clients[0].play(["on principal-8"])
    simulate(only: [], () => tasks.each(edit clients, (i, client) => {
      client.play(["press great 48 {60 + i} {70 + i}", "release great {70 + i}"])
      if i > 0 { client.play(["release great 48"]) }
    }))

    expect clients[1].lines_after_ok("pipes") == ["principal 48 60 61 62"]
  })
}

test "a pipe gives every key and stop that sound it" {
  with_server(() => {
    var nave = connect("nave"), loft = connect("loft")
    nave.play(["on flute-8 flute-4 subbass-16 swell-to-great great-to-swell great-to-pedal"])
    nave.play(["press pedal 48", "press great 60 61"])
    loft.play(["press great 60"])
    expect nave.lines_after_ok("why bourdon 60") == [
      "loft great 60 flute-8",
      "nave great 60 flute-8",
      "nave pedal 48 great-to-pedal swell-to-great flute-4",
    ]
    expect nave.lines_after_ok("why bourdon 62").is_empty()
    expect nave.send("why tuba 60") == "error no-such-rank tuba\n"
    expect nave.send("why celeste 47") == "error no-such-pipe 47\n"
  })
}

test "two consoles of one name that hold a key each get a line" {
  with_server(() => {
    var before = connect("console")
    before.play(["on principal-8", "press great 60"])
    var after = say_hello(before.name)
    after.play(["press great 60"])
    line: Text = "console great 60 principal-8"
    expect after.lines_after_ok("why principal 60") == [line, line]
    before.play(["bye"])
    expect after.lines_after_ok("why principal 60") == [line]
  })
}

test "a reason names the shortest of several ways to a stop" {
  with_server(() => {
    var console = connect("console")
    console.play(["on gamba-8 great-to-pedal swell-to-great swell-to-pedal", "press pedal 36"])
    expect console.lines_after_ok("why gamba 36") == ["console pedal 36 swell-to-pedal gamba-8"]
  })
}

test "a stop that has a rank at several pitches is one reason, by its shortest way" {
  shifts = each([12, 24], [24, 12], [24, 24])
  ranks = shifts.map(shift => "\{\"rank\": \"gamba\", \"shift\": {shift}}").join(", ")
  with_server(organ: village.file.replace(`{"rank": "celeste"}`, ranks), () => {
    var console = connect("console")
    console.play(["on celeste-8 swell-octave", "press swell 60"])
    expect console.lines_after_ok("why gamba 84") == ["console swell 60 celeste-8"]
    expect console.lines_after_ok("why gamba 96") == ["console swell 60 swell-octave celeste-8"]
  })
}

// ## Wind

fn Client.pressures(edit self) -> List<Int> {
  @lines_after_ok("wind")
    .map(line => (line.words().get(1) else "").to_int() else panic("no pressure: {line}"))
}

test "a chord sags only the bellows that it draws on, which then recovers" {
  with_server("1m", () => {
    var console = connect("console")
    expect console.lines_after_ok("wind") == ["main 800 0", "swell-box 950 0"]
    console.play(["on principal-8", "press great 36 48 60"])
    wait(10s)

    // 4200 at full pressure
    expect console.lines_after_ok("wind") == ["main 794 4186", "swell-box 950 0"]
    console.play(["release great 36 48 60"])
    wait(10s)
    expect console.lines_after_ok("wind") == ["main 800 0", "swell-box 950 0"]
  })
}

test "a pipe draws its air once, however many stops borrow it" {
  with_server("1m", () => {
    var console = connect("console")
    console.play(["on octave-4", "press great 36"])
    wait(10s)
    alone = console.lines_after_ok("wind")
    console.play(["on bass-8", "press pedal 48"])
    wait(10s)
    expect console.lines_after_ok("wind") == alone and alone[0] == "main 798 1199"
  })
}

test "pipes go on sounding when an arm on the keys exhausts the wind" {
  with_server("1m", () => {
    var console = connect("console")
    cluster = List.filled_by(24, i => "{36 + i}").join(" ")
    console.play(["on trombone-16 trumpet-8 swell-to-pedal", "press pedal {cluster}"])
    pipes = console.lines_after_ok("pipes")
    wait(30s)
    expect console.pressures() == [800, 152] and console.lines_after_ok("pipes") == pipes
  })
}

// ## Combinations

test "a recall changes the stops and the wind under a held chord" {
  with_server("1m", () => {
    var console = connect("console")
    console.play(["on gamba-8 swell-to-great", "store 1", "on flute-4", "store 2 swell", "cancel"])
    console.play(["on principal-8", "press great 60 64", "recall 1"])
    expect console.lines_after_ok("pipes") == ["gamba 60 64"]
    wait(10s)
    expect console.pressures() == [800, 947]
    console.play(["on flute-8 trumpet-8", "recall 2"])
    expect console.lines_after_ok("drawn") == ["flute-8", "gamba-8", "flute-4", "swell-to-great"]
    expect console.send("recall 9999") == "error empty-piston\n"
    expect console.send("store 3 choir") == "error no-such-keyboard choir\n"
    expect console.send(each("store 0", "recall 10000")) == "error bad-command\n"
  })
}

test "a console that polls during recalls never sees half of one" {
  with_server(() => {
    var clients = [connect("organist"), connect("monitor")]
    clients[0].play([
      "on flute-8 mixture",
      "store 1",
      "cancel",
      "on principal-8 octave-4",
      "store 2",
    ])
    clients[0].play(["press great 60"])
    whole: List<Text> = ["principal 60 72", "bourdon 60, quint 79, fifteenth 84"]
    simulate(only: [], () => tasks.each(edit clients, (i, client) => {
      for piston in [1, 2, 1] {
        if i == 0 { client.play(["recall {piston}"]) }
        expect whole.has(client.lines_after_ok("pipes").join(", "))
      }
    }))
  })
}

test "combinations outlast a power cut, and keys and stops don't" {
  with_server(() => {
    var before = connect("before")
    before.play(["on mixture", "press great 60", "store 7"])
    power_loss()
    start([])
    expect before.send("ping") == "no-session\n"
    var after = connect("after")
    expect after.lines_after_ok("drawn").is_empty()
    after.play(["recall 7"])
    expect after.lines_after_ok("drawn") == ["mixture"] and after.lines_after_ok("pipes").is_empty()
  })
}

fn restart_with(organ: Str) {
  send_sigterm()
  write_file("organ.json", organ)
  start([])
}

test "combinations go by name, so they outlast changes to the organ file" {
  with_server(() => {
    var a = connect("a")
    a.play(["on flute-8 mixture", "store 1", "off mixture", "store 2"])

    restart_with(with_stops_reversed(village.file.replace("mixture", "fourniture")))
    a = say_hello(a.name)
    a.play(["on fourniture"])
    expect a.masked_reply("recall 1") == "error no-such-knob mixture"
    expect a.masked_reply("drawn") == "ok / fourniture"
    a.play(["recall 2"])
    expect a.masked_reply("drawn") == "ok / flute-8"

    restart_with(village.file)
    a = say_hello(a.name)
    a.play(["recall 1"])
    expect a.masked_reply("drawn") == "ok / flute-8 / mixture"
  })
}

test "whatever fails, a piston holds its old combination or its new one, and the new if it said ok" {
  with_server(() => {
    var console = connect("console")
    console.play(["on flute-8 mixture", "store 1", "cancel", "on gamba-8 celeste-8"])
    reply = simulate(() => console.exchange_as(5, "store 1"))
    power_loss()
    start([])
    var after = connect("after")
    after.play(["recall 1"])
    drawn = after.lines_after_ok("drawn")
    if drawn == ["gamba-8", "celeste-8"] {
      expect reply != "5 error not-saved\n"
    } else {
      expect drawn == ["flute-8", "mixture"] and reply != "5 ok\n"
    }
  })
}

test "a slow disk holds up only the piston that's being saved" {
  with_server("1m", () => {
    var storer = connect("storer"), player = connect("player")
    storer.play(["on principal-8"])
    set_disk_fault(:slow(2s))
    storer.begin_store(1)
    expect storer.send_as(2, "store 1") == "busy\n"
    player.play(["on flute-8", "press great 60"])
    expect player.lines_after_ok("pipes") == ["principal 60", "bourdon 60"]
    expect player.send(each("store 1", "recall 1")) == "busy\n"

    wait(10s)
    expect storer.listen() == "2 ok\n" and storer.send_as(2, "store 1") == "ok\n"
    expect player.send_as(player.number, "recall 1") == "ok\n"
    expect player.lines_after_ok("pipes") == ["principal 60"]
  })
}

test "a console that waits for a slow disk keeps its chord, and learns how its store ended" {
  with_server(() => {
    var console = connect("console")
    console.play(["on principal-8", "press great 60"])
    set_disk_fault(:slow(8s))
    expect console.insist("store 1") == "ok\n"
    var monitor = connect("monitor")
    expect monitor.lines_after_ok("pipes") == ["principal 60"]
  })
}

test "a console that waits for another's store keeps its chord" {
  with_server(() => {
    var storer = connect("storer"), player = connect("player")
    player.play(["on principal-8", "press great 60"])
    set_disk_fault(:slow(8s))
    storer.begin_store(1)
    expect player.insist(each("recall 1", "store 1")) == "ok\n"
    var monitor = connect("monitor")
    expect monitor.lines_after_ok("pipes") == ["principal 60"]
  })
}

test "a console that vanishes during a slow save leaves no note stuck" {
  with_server(() => {
    var console = connect("console")
    console.play(["on principal-8", "press great 60"])
    set_disk_fault(:slow(20s))
    console.begin_store(1)
    expect console.send_as(3, "store 1") == "busy\n"
    wait(3s)
    var monitor = connect("monitor")
    expect monitor.lines_after_ok("pipes").is_empty()
  })
}

test "a recall gives what was last saved, while another piston is being saved" {
  with_server("1m", () => {
    var storer = connect("storer"), player = connect("player")
    player.play(["on mixture", "store 2", "on flute-8", "store 2", "cancel"])
    set_disk_fault(:slow(2s))
    storer.begin_store(1)
    player.play(["recall 2"])
    expect player.lines_after_ok("drawn") == ["flute-8", "mixture"]
  })
}

test "a sync that fails gets maybe-saved, and the organ plays on" {
  with_server("1m", () => {
    var console = connect("console")
    console.play(["on principal-8", "press great 60"])
    set_disk_fault(:error)
    expect console.send("store 1") == "error maybe-saved\n"
    expect console.lines_after_ok("pipes") == ["principal 60"]
    set_disk_fault(:ok)
    wait(30s)
    console.play(["store 1", "cancel", "recall 1"])
    expect console.lines_after_ok("pipes") == ["principal 60"]
  })
}

test "a full disk refuses a store, and the organ plays on" {
  with_server("1m", () => {
    var console = connect("console")
    console.play(["on mixture", "store 1", "cancel"])
    set_disk_fault(:full)
    expect console.send("store 1") == "error not-saved\n"
    console.play(["recall 1"])
    expect console.lines_after_ok("drawn") == ["mixture"]
    set_disk_fault(:ok)
    wait(30s)
    console.play(["store 2"])
  })
}

// ## A console that doesn't wait for replies

test "a store that's repeated after a later request is busy until it's on disk" {
  with_server("1m", () => {
    var console = connect("console")
    set_disk_fault(:slow(2s))
    console.begin_store(1)
    expect console.send_as(2, "ping") == "ok\n"
    expect console.send_as(1, "store 1") == "busy\n"
    wait(10s)
    expect console.listen() == "1 ok\n"
    expect console.send_as(1, "store 1") == "ok\n"
  })
}

test "a console can learn that a store failed, after later requests and stores" {
  with_server("1m", () => {
    var console = connect("console")
    set_disk_fault(:full)
    _ = console.send("store 1")  // These two replies are lost.
    _ = console.send("store 2 choir")
    set_disk_fault(:ok)
    wait(30s)
    console.play(["store 3", "ping"])
    expect console.send_as(1, "store 1") == "error not-saved\n"
    expect console.send_as(2, "store 2 choir") == "error no-such-keyboard choir\n"
    expect console.send("recall 1") == "error empty-piston\n"
  })
}

test "a console can learn that a release, a recall or a mistyped store was refused" {
  with_server(() => {
    var console = connect("console")
    console.play(["on principal-8", "press great 60"])
    refused = ["release great 60 6", "recall 5", "store 10000"]
    for command in refused { _ = console.send(command) }  // These replies are lost.

    console.play(["ping"])
    expect console.send_as(3, refused[0]) == "error no-such-key 6\n"
    expect console.send_as(4, refused[1]) == "error empty-piston\n"
    expect console.send_as(5, refused[2]) == "error bad-command\n"
  })
}

test "a store goes on after its console has said bye" {
  with_server("1m", () => {
    var leaver = connect("leaver"), other = connect("other")
    leaver.play(["on mixture"])
    set_disk_fault(:slow(2s))
    leaver.begin_store(1)
    expect leaver.send_as(3, "bye") == "ok\n"
    expect leaver.send_as(2, "store 1") == "no-session\n"
    wait(10s)
    expect leaver.listen() == "2 ok\n"
    other.play(["cancel", "recall 1"])
    expect other.lines_after_ok("drawn") == ["mixture"]
  })
}

// Sends these requests without waiting, and returns the replies that come in the next 10 seconds.
fn Client.send_burst(self, requests: [Str]) -> List<Text> {
  var received = ""
  for request in requests {
    received.add(write_bytes(@name, "{@token} {request}", 1ms).bytes().utf8_lossy())
  }

  wait(10s)
  for _ in requests { received.add(@listen()) }

  received.lines().map(line => copy line)
}

test "whatever fails, a store in a burst is told only what became of it" {
  with_server("1m", () => {
    var console = connect("console")
    console.play(["on mixture", "store 1", "off mixture", "on gamba-8"])
    burst = ["5 store 1", "6 cancel", "5 store 1"]
    since = checkpoint()
    var replies = simulate(() => console.send_burst(burst))
    if since.was_logged("memory is short") {
      expect since.exit_codes() == [1]
      start([])
    }

    replies += console.send_burst(burst)
    expect not replies.has("5 old")
    expect replies.any(reply => reply.starts_with("5 ") and reply != "5 busy")

    power_loss()
    start([])
    var after = connect("after")
    after.play(["recall 1"])
    drawn = after.lines_after_ok("drawn")
    if drawn == ["gamba-8"] {
      expect not replies.has("5 error not-saved")
    } else {
      expect drawn == ["mixture"] and not replies.has("5 ok")
    }
  })
}

// ## A console that starts again from the same port

test "a rebooted console isn't told ok for its store by the end of an earlier one" {
  with_server("1m", () => {
    var before = connect("console")
    set_disk_fault(:slow(2s))
    before.begin_store(1)
    after = say_hello(before.name)
    wait(10s)

    // It takes the next datagram for its reply, and this store is never saved.
    set_disk_fault(:full)
    expect after.send_as(1, "store 2") == "error not-saved\n"
  })
}

type Parting = reboot | bye | timeout

test "however the last session ended, a new one is sent nothing that it didn't ask for" {
  parting = each(Parting.all)
  stores = each(1..=3)
  hellos = each(1..=2)
  with_server(() => {
    var console = connect("console")
    set_disk_fault(:slow(5s))
    for piston in 1..=stores { console.begin_store(piston) }

    match parting {
      :reboot => {}
      :bye => expect console.send_as(stores + 1, "bye") == "ok\n"
      :timeout => wait(3.5s)
    }

    for _ in 0..hellos { console = say_hello(console.name) }

    for _ in 0..10 {
      wait(2s)
      expect console.listen() == ""
      console.play(["ping"])
    }

    for piston in 1..=stores { console.play(["recall {piston}"]) }
  })
}

test "a hello during a save costs its own port a repeat, and other consoles nothing" {
  with_server("1m", () => {
    var console = connect("console"), other = connect("other")
    set_disk_fault(:slow(2s))
    console.begin_store(1)
    other.begin_store(2)
    _ = say_hello(console.name)  // It's a late copy of the first hello.
    wait(10s)
    expect other.listen() == "1 ok\n"
    expect console.listen() == "" and console.send_as(1, "store 1") == "ok\n"
  })
}

// ## The history

test "any console can read another's refusals" {
  with_server(() => {
    var a = connect("a"), b = connect("b")
    for _ in 0..2 {
      expect a.send_as(1, "press great 60 6") == "error no-such-key 6\n"
    }

    expect a.send_as(3, "cancel") == "resend 2\n"
    expect a.send_as(2, "prés   60") == "error bad-command\n"
    expect b.masked_reply("history 0")
      == "ok / request 1 T a press great 60 6 / error no-such-key 6"
        + " / request 2 T a pr?s 60 / error bad-command"
    expect b.masked_reply("history 9") == "error no-such-entry 9"
    expect b.masked_reply("history 2") == "ok / request 3 T b history 9 / error no-such-entry 9"
    for command in ["history", "history -1", "history +1", "history 0 1", "history 0x", ""] {
      expect b.masked_reply(command) == "error bad-command"
    }

    expect b.masked_reply("history 8") == "ok / request 9 T b / error bad-command"
  })
}

test "a number beyond the newest entry is refused, up to 100 digits" {
  with_server(() => {
    var a = connect("a")
    expect a.masked_reply("history 00") == "ok"
    for number in ["1", "9223372036854775808", "9".repeat(100)] {
      expect a.masked_reply("history 0{number}") == "error no-such-entry {number}"
    }

    expect a.masked_reply("history {"9".repeat(101)}") == "error bad-command"
  })
}

test "hellos, pings, polls and requests out of turn make no entry" {
  with_server(() => {
    var a = connect("a")
    a.play(["cancel", "ping"])
    for poll in ["layout", "drawn", "pipes", "wind", "why principal 60", "history 0", "state"] {
      _ = a.lines_after_ok(poll)
    }

    a.play(["cancel"])
    for number in [1, a.number, a.number + 2] { _ = a.send_as(number, "cancel") }

    expect a.masked_reply("history 0") == "ok / request 1 T a cancel / request 2 T a cancel"
  })
}

test "a store is entered when it takes the knobs, and a request that waits for it isn't yet" {
  with_server("1m", () => {
    var a = connect("a"), b = connect("b"), monitor = connect("monitor")
    set_disk_fault(:slow(2s))
    a.begin_store(1)
    expect a.send_as(1, "store 1") == "busy\n" and b.send_as(1, "recall 1") == "busy\n"
    expect monitor.masked_reply("history 0") == "ok / request 1 T a store 1"
    wait(10s)
    b.play(["recall 1"])
    expect monitor.masked_reply("history 0")
      == "ok / request 1 T a store 1 / request 2 T b recall 1"
  })
}

test "the history shows a contact that bounces" {
  with_server(() => {
    var a = connect("a"), b = connect("b")
    a.play(["on principal-8", "press great 60"])
    wait(1s)
    a.play(["release great 60", "press great 60"])
    expect b.masked_reply("history 1")
      == [
        "ok",
        "request 2 T a press great 60 / down a great 60 / speak principal 60 / wind main 800",
        "request 3 T a release great 60 / up a great 60 / silent principal 60 / wind main P",
        "request 4 T a press great 60 / down a great 60 / speak principal 60 / wind main P",
      ].join(" / ")
    expect b.masked_reply("history 4") == "ok"
  })
}

test "an entry has just the keys and pipes that really moved" {
  with_server(() => {
    var a = connect("a"), b = connect("b")
    a.play(["on principal-8 octave-4", "press great 48", "press great 60", "release great 48"])
    b.play(["press great 60", "press great 60"])
    expect a.masked_reply("state")
      == [
        "ok / at 6 / down a great 60 / down b great 60",
        "on principal-8 octave-4 / speak principal 60 72",
      ].join(" / ")

    a.play(["bye"])
    expect b.masked_reply("history 2")
      == [
        "ok",
        "request 3 T a press great 60 / down a great 60 / speak principal 72 / wind main P",
        "request 4 T a release great 48 / up a great 48 / silent principal 48 / wind main P",
        "request 5 T b press great 60 / down b great 60",
        "request 6 T b press great 60",
        "request 7 T a bye / up a great 60",
      ].join(" / ")
  })
}

test "a recall under a key is one entry" {
  with_server(() => {
    var a = connect("a")
    a.play(["on swell-to-great gamba-8 flute-8", "store 1", "cancel", "on principal-8 flute-8"])
    a.play(["press great 60", "recall 1"])
    expect a.masked_reply("history 1").starts_with("ok / request 2 T a store 1 / request 3 ")
    expect a.masked_reply("history 5")
      == [
        "ok / request 6 T a recall 1 / off principal-8 / on gamba-8 swell-to-great",
        "silent principal 60 / speak gamba 60 / wind main P / wind swell-box 950",
      ].join(" / ")
  })
}

test "a reply ends after the entry that brings it to 1,000 items" {
  with_server(() => {
    var a = connect("a")
    notes = List.filled_by(61, at => "{36 + at}").join(" ")
    for _ in 0..10 { a.play(["press great {notes}", "release great {notes}"]) }

    lines = a.joined_parts("history 0").lines().map(line => copy line)
    expect lines.size == 1 + 2 * 17 + 1 and lines[0] == "ok" and lines[35] == "more 3"
    for number in 1..=17 {
      (verb, move) = if number % 2 == 1 { ("press", "down") } else { ("release", "up") }
      expect lines[2 * number - 1].starts_with("request {number} ")
      expect lines[2 * number - 1].ends_with(" a {"{verb} great {notes}"[..100]}")
      expect lines[2 * number] == "{move} a great {notes}"
    }
  })
}

// The times of the entries after this one.
fn Client.times(edit self, after: Int) -> List<Int> {
  @lines_after_ok("history {after}")
    .filter(line => line.starts_with("request ") or line.starts_with("vanish "))
    .map(line => (line.words().get(2) else "").to_int() else panic("no time: {line}"))
}

test "a console that vanishes is entered at its deadline, if it held keys" {
  with_server(() => {
    var a = connect("a"), b = connect("b")
    a.play(["on principal-8", "press great 64 60"])
    for _ in 0..4 {
      wait(1s)
      b.play(["ping"])
    }

    entry = "ok / vanish 3 T / up a great 60 64 / silent principal 60 64 / wind main P"
    expect b.masked_reply("history 2") == entry
    times = b.times(1)
    expect times[1] == times[0] + 3000

    wait(4s)
    var c = connect("c")
    expect b.send("ping") == "no-session\n" and c.masked_reply("history 2") == entry
  })
}

test "a store that fails is entered again, and a restart empties the history" {
  with_server(() => {
    var a = connect("a")
    (fault, error) = each((DiskFault.full, "error not-saved"), (:error, "error maybe-saved"))
    set_disk_fault(fault)
    expect a.masked_reply("store 1") == error and a.send_as(1, "store 1") == "{error}\n"
    expect a.masked_reply("history 0")
      == "ok / request 1 T a store 1 / request 2 T a store 1 / {error}"

    set_disk_fault(:ok)
    power_loss()
    start([])
    a = say_hello(a.name)
    expect a.masked_reply("history 0") == "ok" and a.masked_reply("state") == "ok / at 0"
  })
}

fn Client.follow(edit self, edit replay: Replay) {
  replay.apply(@lines_after_ok("history {replay.at}"))
}

data Reader { client: Client, replay: Replay = Replay {} }

test "a state and the entries after it give a later state, while consoles play at the same time" {
  with_server(() => {
    var readers = ["a", "b", "c"].map(name => Reader { client: connect(name) })
    readers[0].client.play(["on flute-8 octave-4", "store 1", "on principal-8", "press great 48"])
    simulate(only: [], () => tasks.each(edit readers, (i, reader) => {
      reader.client.play(["press great 60 {61 + i}"])
      reader.replay = Replay(reader.client.lines_after_ok("state"))
      for command in [["recall 1", "on mixture", "off flute-8"][i], "release great 60"] {
        reader.client.play([command])
        reader.client.follow(edit reader.replay)
      }
    }))

    for edit reader in readers {
      reader.client.follow(edit reader.replay)
      expect reader.replay == Replay(reader.client.lines_after_ok("state"))
        and reader.replay.at == 13
    }
  })
}

test "a rebooted console's key is listed for each session, and comes up for each" {
  with_server(() => {
    var before = connect("a")
    before.play(["on principal-8", "press great 60"])
    wait(2s)
    var after = say_hello(before.name)
    after.play(["press great 60"])
    expect after.masked_reply("state")
      == "ok / at 3 / down a great 60 / down a great 60 / on principal-8 / speak principal 60"
    var replay = Replay(after.lines_after_ok("state"))
    wait(2s)
    expect after.masked_reply("history 3") == "ok / vanish 4 T / up a great 60"
    after.follow(edit replay)
    expect replay == Replay(after.lines_after_ok("state"))
  })
}

// ## The sostenuto

test "a caught chord is held until it's unlatched" {
  with_server(() => {
    var a = connect("a")
    a.play(["on principal-8", "press great 60 64", "latch great", "release great 60 64"])
    expect a.masked_reply("pipes") == "ok / principal 60 64"
    expect a.masked_reply("state")
      == "ok / at 4 / down a great 60 64 / on principal-8 / speak principal 60 64"
    a.play(["unlatch great"])
    expect a.masked_reply("history 2")
      == [
        "ok / request 3 T a latch great / request 4 T a release great 60 64",
        "request 5 T a unlatch great / up a great 60 64 / silent principal 60 64 / wind main P",
      ].join(" / ")
  })
}

test "a tune over a caught key isn't caught, unless another latch adds it" {
  with_server(() => {
    var a = connect("a")
    a.play(["on principal-8", "press great 48", "latch great", "release great 48"])
    a.play(["press great 72", "release great 72"])
    expect a.masked_reply("pipes") == "ok / principal 48"
    a.play(["press great 55", "latch great", "release great 55"])
    expect a.masked_reply("pipes") == "ok / principal 48 55"
    a.play(["unlatch great"])
    expect a.masked_reply("pipes") == "ok"
  })
}

test "unlatch leaves down the keys that are still pressed, or pressed again" {
  with_server(() => {
    var a = connect("a")
    a.play(["on principal-8", "press great 60 64 67", "latch great", "release great 60 64"])
    a.play(["press great 64", "unlatch great"])
    expect a.masked_reply("history 4")
      == [
        "ok / request 5 T a press great 64",
        "request 6 T a unlatch great / up a great 60 / silent principal 60 / wind main P",
      ].join(" / ")
    expect a.masked_reply("pipes") == "ok / principal 64 67"
    a.play(["release great 64 67"])
    expect a.masked_reply("pipes") == "ok"
  })
}

test "stops change under a caught key" {
  with_server(() => {
    var a = connect("a")
    a.play(["on principal-8", "store 1", "press great 60", "latch great", "release great 60"])
    a.play(["cancel"])
    expect a.masked_reply("pipes") == "ok"
    a.play(["on gamba-8 swell-to-great"])
    expect a.masked_reply("pipes") == "ok / gamba 60"
    a.play(["recall 1"])
    expect a.masked_reply("pipes") == "ok / principal 60"
  })
}

test "a latch catches only its keyboard's own keys" {
  with_server(() => {
    var a = connect("a")
    a.play(["on gamba-8 swell-to-great", "press great 60", "press swell 67", "latch swell"])
    a.play(["release great 60", "release swell 67"])
    expect a.masked_reply("pipes") == "ok / gamba 67"
    a.play(["unlatch great"])
    expect a.masked_reply("pipes") == "ok / gamba 67"
  })
}

// `a` has played middle C and let go, and `b`, which is a toe stud, has caught it.
fn catch_middle_c() -> (Client, Client) {
  var a = connect("a"), b = connect("b")
  a.play(["on principal-8", "press great 60"])
  b.play(["latch great"])
  a.play(["release great 60"])
  (a, b)
}

test "a key that a separate toe stud catches is still its player's, and either can free it" {
  with_server(() => {
    var (a, b) = catch_middle_c()
    expect a.masked_reply("why principal 60") == "ok / a great 60 principal-8"
    edit sender = if each(true, false) { a } else { b }
    sender.play(["unlatch great"])
    expect sender.masked_reply("history 4")
      == "ok / request 5 T {sender.name} unlatch great"
        + " / up a great 60 / silent principal 60 / wind main P"
  })
}

test "a latch needs one known keyboard, and with nothing down catches nothing" {
  with_server(() => {
    var a = connect("a")
    for verb in ["latch", "unlatch"] {
      expect a.masked_reply("{verb} choir") == "error no-such-keyboard choir"
      expect a.masked_reply(verb) == "error bad-command"
      expect a.masked_reply("{verb} great 60") == "error bad-command"
    }

    a.play(["unlatch great", "on principal-8", "latch great", "press great 60", "release great 60"])
    expect a.masked_reply("pipes") == "ok"
  })
}

test "a key is caught for each console that holds it then, and not for one that presses it later" {
  with_server(() => {
    var (a, b) = catch_middle_c()
    var c = connect("c")
    b.play(["press great 60", "latch great", "release great 60"])
    c.play(["press great 60", "release great 60", "unlatch great"])
    expect a.masked_reply("history 7")
      == [
        "ok / request 8 T c press great 60 / down c great 60",
        "request 9 T c release great 60 / up c great 60",
        "request 10 T c unlatch great / up a great 60 / up b great 60",
        "silent principal 60 / wind main P",
      ].join(" / ")
  })
}

test "the sostenuto isn't a knob, and a restart forgets it" {
  with_server(() => {
    var a = connect("a")
    parts = a.masked_reply("layout")
    a.play(["on principal-8", "press great 60", "latch great", "store 1"])
    expect a.masked_reply("drawn") == "ok / principal-8" and a.masked_reply("layout") == parts
    power_loss()
    start([])
    a = say_hello(a.name)
    a.play(["press great 60", "recall 1", "release great 60"])
    expect a.masked_reply("pipes") == "ok"
  })
}

// Ends a session by `bye` or by silence, while the others stay. Returns its entry's heading, if
// that has this number.
fn Client.go(edit self, is_polite: Bool, edit others: [Client], number: Int) -> Text {
  if is_polite { @play(["bye"]) }
  for _ in 0..4 {
    wait(1s)
    for edit other in others { other.play(["ping"]) }
  }

  if is_polite { "request {number} T {@name} bye" } else { "vanish {number} T" }
}

test "a toe stud that vanishes or leaves frees its keys, and cuts off none that's pressed" {
  with_server(() => {
    var (a, b) = catch_middle_c()
    a.play(["press great 64"])
    b.play(["latch great"])
    var staying = [a]
    heading = b.go(each(true, false), edit staying, 7)
    expect staying[0].masked_reply("history 6")
      == "ok / {heading} / up a great 60 / silent principal 60 / wind main P"
    expect staying[0].masked_reply("pipes") == "ok / principal 64"
    staying[0].play(["release great 64"])
    expect staying[0].masked_reply("pipes") == "ok"
  })
}

test "a player that vanishes or leaves takes its caught keys with it" {
  with_server(() => {
    var (a, b) = catch_middle_c()
    var staying = [b]
    heading = a.go(each(true, false), edit staying, 5)
    expect staying[0].masked_reply("history 4")
      == "ok / {heading} / up a great 60 / silent principal 60 / wind main P"
  })
}

test "a key stays caught while any console whose latch caught it is there" {
  with_server(() => {
    var (a, b) = catch_middle_c()
    var c = connect("c")
    a.play(["press great 64"])
    c.play(["latch great"])
    a.play(["release great 64"])
    (is_first, is_polite) = (each(true, false), each(true, false))
    if not is_first { (b, c) = (c, b) }
    var staying = [a, c]
    _ = b.go(is_polite, edit staying, 8)
    expect staying[0].masked_reply("pipes")
      == if is_first { "ok / principal 60 64" } else { "ok / principal 60" }
    staying[1].play(["bye"])
    expect staying[0].masked_reply("pipes") == "ok"
  })
}

test "a latch that was undone, or came too early, doesn't keep a later one's keys" {
  with_server(() => {
    var (a, b) = catch_middle_c()
    var c = connect("c")
    a.play(["press great 60", "unlatch great", "latch swell"])
    c.play(["latch great"])
    a.play(["release great 60", "latch pedal"])
    c.play(["bye"])
    expect b.masked_reply("pipes") == "ok"
  })
}

test "a lost unlatch can't leave a note stuck, even if its toe stud goes on sending" {
  with_server(() => {
    var (a, b) = catch_middle_c()
    for number in 3..7 {  // Request 2 was the unlatch.
      wait(700ms)
      expect b.send_as(number, "ping") == "resend 2\n" and b.send_as(1, "latch great") == "ok\n"
      expect a.masked_reply("pipes") == "ok / principal 60"
    }

    wait(200ms)
    expect a.masked_reply("pipes") == "ok"
  })
}

test "consoles that latch and unlatch at the same time cut off no finger, and can be followed" {
  with_server(() => {
    var readers = ["a", "b", "c"].map(name => Reader { client: connect(name) })
    readers[0].client.play(["on principal-8"])
    simulate(only: [], () => tasks.each(edit readers, (i, reader) => {
      reader.client.play(["press great {60 + i} {70 + i}"])
      reader.replay = Replay(reader.client.lines_after_ok("state"))
      for command in ["latch great", "release great {70 + i}", "unlatch great"] {
        reader.client.play([command])
        reader.client.follow(edit reader.replay)
        expect reader.replay.active.has("pipe principal {60 + i}")
      }
    }))

    for edit reader in readers {
      reader.client.follow(edit reader.replay)
      expect reader.replay == Replay(reader.client.lines_after_ok("state"))
      expect reader.client.lines_after_ok("pipes") == ["principal 60 61 62"]
    }
  })
}

// ## A server that's held up, as by a machine that's swapping to a slow disk

test "a console that goes on asking keeps its note while the server is held up" {
  with_server(() => {
    var console = connect("console")
    console.play(["on principal-8", "press great 60"])
    main_host().pause(4s)
    expect console.insist("pipes").starts_with("ok\nprincipal 60\n")
  })
}

type RunMs = Int where 0 <= it <= 2500
type PauseMs = Int where 0 <= it <= 20_000

test "however the server is held up, a console has one timeout of the time that it runs" (
  turns: [(RunMs, PauseMs); 3],
) {
  with_server(() => {
    var live = connect("live"), gone = connect("gone"), run_ms = 0
    live.play(["on principal-8", "press great 60"])
    gone.play(["press great 64"])
    for (run, pause) in turns {
      wait(1ms * run)
      run_ms += run
      main_host().pause(1ms * pause)
      wait(1ms * pause)

      // Up to 200 ms of each pause may pass for running.
      match live.lines_after_ok("pipes") {
        ["principal 60 64"] => expect run_ms < 3000
        ["principal 60"] => expect run_ms > 3000 - 3 * 200 - 50
        else => panic("the live console's note has stopped")
      }
    }

    wait(2s)
    live.play(["ping"])
    wait(1s)
    expect live.lines_after_ok("pipes") == ["principal 60"]
  })
}
