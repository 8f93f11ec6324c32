// When a console's session ends, and what happens to its keys and latches then.
import server/scenarios { checkpoint, main_host, wait }
import ../replay { Replay }
import ./client { Client, catch_middle_c, connect, say_hello, with_server }

with scenarios

// The times of the entries after this one.
fn Client.times(edit self, after: Int) -> List<Int> {
  @lines_after_ok("history {after}")
    .filter(line => line.starts_with("request ") or line.starts_with("vanish "))
    .map(line => (line.words().get(2) else "").to_int() else panic("no time: {line}"))
}

// Ends a session by `bye` or by silence, while the others stay. Returns its entry's heading, if
// that has this number.
fn Client.go(edit self, is_polite: Bool, edit others: [Client], number: Int) -> Text {
  if is_polite { @play(["bye"]) }
  for _ in 0..4 {
    wait(1s)
    for edit other in others { other.play(["ping"]) }
  }

  if is_polite { "request {number} T {@name} bye" } else { "vanish {number} T" }
}

type RunMs = Int where 0 <= it <= 2500
type PauseMs = Int where 0 <= it <= 20_000

// ## What keeps a session alive

test "a console that pings is kept, and a silent one is dropped" {
  with_server(() => {
    var console = connect("console")
    for _ in 0..3 {
      wait(2.5s)
      expect console.send("ping") == "ok\n"
    }

    since = checkpoint()
    wait(4.5s)
    expect since.was_logged("console console vanished")
    expect console.send("ping") == "no-session\n"
  })
}

test "a repeated poll gets its first reply, and doesn't keep its console alive" {
  with_server(() => {
    var a = connect("a"), b = connect("b")
    a.play(["on principal-8", "press great 60"])
    asked_at = checkpoint().at
    expect a.masked_reply("pipes") == "ok / principal 60"
    b.play(["press great 64"])
    repeats = [(1000, "ok\nprincipal 60\n"), (2000, "ok\nprincipal 60\n"), (3500, "no-session\n")]
    for (after_ms, reply) in repeats {
      wait(1ms * (asked_at + after_ms - checkpoint().at))
      expect a.send_as(3, "pipes") == reply
      b.play(["ping"])
    }

    expect b.masked_reply("pipes") == "ok / principal 64"
  })
}

test "a lost release can't leave a note stuck, even if its console goes on sending" {
  with_server(() => {
    var console = connect("console")
    console.play(["on principal-8", "press great 60"])
    for number in 4..8 {  // Request 3 was the release.
      wait(700ms)
      expect console.send_as(number, "ping") == "resend 3\n"
      expect console.send_as(2, "press great 60") == "ok\n"
    }

    wait(200ms)
    var monitor = connect("monitor")
    expect monitor.lines_after_ok("pipes").is_empty()
  })
}

test "a lost unlatch can't leave a note stuck, even if its toe stud goes on sending" {
  with_server(() => {
    var (a, b) = catch_middle_c()
    for number in 3..7 {  // Request 2 was the unlatch.
      wait(700ms)
      expect b.send_as(number, "ping") == "resend 2\n" and b.send_as(1, "latch great") == "ok\n"
      expect a.masked_reply("pipes") == "ok / principal 60"
    }

    wait(200ms)
    expect a.masked_reply("pipes") == "ok"
  })
}

// ## What goes with it

test "a console that vanishes or leaves takes only its own keys with it" {
  with_server(() => {
    var gone = connect("gone"), polite = connect("polite"), staying = connect("staying")
    gone.play(["on principal-8", "press great 60 62"])
    polite.play(["press great 60 64", "bye"])
    staying.play(["press great 60", "release great 62"])
    wait(2s)
    expect staying.lines_after_ok("pipes") == ["principal 60 62"]
    wait(1s)
    expect staying.lines_after_ok("pipes") == ["principal 60"]
    expect gone.send("press great 65") == "no-session\n"
  })
}

test "a console that vanishes is entered at its deadline, if it held keys" {
  with_server(() => {
    var a = connect("a"), b = connect("b")
    a.play(["on principal-8", "press great 64 60"])
    for _ in 0..4 {
      wait(1s)
      b.play(["ping"])
    }

    entry = "ok / vanish 3 T / up a great 60 64 / silent principal 60 64 / wind main P"
    expect b.masked_reply("history 2") == entry
    times = b.times(1)
    expect times[1] == times[0] + 3000

    wait(4s)
    var c = connect("c")
    expect b.send("ping") == "no-session\n" and c.masked_reply("history 2") == entry
  })
}

test "a rebooted console's key is listed for each session, and comes up for each" {
  with_server(() => {
    var before = connect("a")
    before.play(["on principal-8", "press great 60"])
    wait(2s)
    var after = say_hello(before.name)
    after.play(["press great 60"])
    expect after.masked_reply("state")
      == "ok / at 3 / down a great 60 / down a great 60 / on principal-8 / speak principal 60"
    var replay = Replay(after.lines_after_ok("state"))
    wait(2s)
    expect after.masked_reply("history 3") == "ok / vanish 4 T / up a great 60"
    after.follow(edit replay)
    expect replay == Replay(after.lines_after_ok("state"))
  })
}

test "a toe stud that vanishes or leaves frees its keys, and cuts off none that's pressed" {
  with_server(() => {
    var (a, b) = catch_middle_c()
    a.play(["press great 64"])
    b.play(["latch great"])
    var staying = [a]
    heading = b.go(each(true, false), edit staying, 7)
    expect staying[0].masked_reply("history 6")
      == "ok / {heading} / up a great 60 / silent principal 60 / wind main P"
    expect staying[0].masked_reply("pipes") == "ok / principal 64"
    staying[0].play(["release great 64"])
    expect staying[0].masked_reply("pipes") == "ok"
  })
}

test "a player that vanishes or leaves takes its caught keys with it" {
  with_server(() => {
    var (a, b) = catch_middle_c()
    var staying = [b]
    heading = a.go(each(true, false), edit staying, 5)
    expect staying[0].masked_reply("history 4")
      == "ok / {heading} / up a great 60 / silent principal 60 / wind main P"
  })
}

test "a key stays caught while any console whose latch caught it is there" {
  with_server(() => {
    var (a, b) = catch_middle_c()
    var c = connect("c")
    a.play(["press great 64"])
    c.play(["latch great"])
    a.play(["release great 64"])
    (is_first, is_polite) = (each(true, false), each(true, false))
    if not is_first { (b, c) = (c, b) }
    var staying = [a, c]
    _ = b.go(is_polite, edit staying, 8)
    expect staying[0].masked_reply("pipes")
      == if is_first { "ok / principal 60 64" } else { "ok / principal 60" }
    staying[1].play(["bye"])
    expect staying[0].masked_reply("pipes") == "ok"
  })
}

test "a latch that was undone, or came too early, doesn't keep a later one's keys" {
  with_server(() => {
    var (a, b) = catch_middle_c()
    var c = connect("c")
    a.play(["press great 60", "unlatch great", "latch swell"])
    c.play(["latch great"])
    a.play(["release great 60", "latch pedal"])
    c.play(["bye"])
    expect b.masked_reply("pipes") == "ok"
  })
}

// ## A server that's held up, as by a machine that's swapping to a slow disk

test "a console that goes on asking keeps its note while the server is held up" {
  with_server(() => {
    var console = connect("console")
    console.play(["on principal-8", "press great 60"])
    main_host().pause(4s)
    expect console.insist("pipes").starts_with("ok\nprincipal 60\n")
  })
}

test "however the server is held up, a console has one timeout of the time that it runs" (
  turns: [(RunMs, PauseMs); 3],
) {
  with_server(() => {
    var live = connect("live"), gone = connect("gone"), run_ms = 0
    live.play(["on principal-8", "press great 60"])
    gone.play(["press great 64"])
    for (run, pause) in turns {
      wait(1ms * run)
      run_ms += run
      main_host().pause(1ms * pause)
      wait(1ms * pause)

      // Up to 200 ms of each pause may pass for running.
      match live.lines_after_ok("pipes") {
        ["principal 60 64"] => expect run_ms < 3000
        ["principal 60"] => expect run_ms > 3000 - 3 * 200 - 50
        else => panic("the live console's note has stopped")
      }
    }

    wait(2s)
    live.play(["ping"])
    wait(1s)
    expect live.lines_after_ok("pipes") == ["principal 60"]
  })
}
