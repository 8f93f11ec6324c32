// Stores on a disk that's slow or fails.
import server/scenarios {
  DiskFault, checkpoint, power_loss, set_disk_fault, start, wait, write_bytes,
}
import ./client { Client, connect, say_hello, with_server }

with scenarios

// Sends these requests without waiting, and returns the replies that come in the next 10 seconds.
fn Client.send_burst(self, requests: [Str]) -> List<Text> {
  var received = ""
  for request in requests {
    received.add(write_bytes(@name, "{@token} {request}", 1ms).bytes().utf8_lossy())
  }

  wait(10s)
  for _ in requests { received.add(@listen()) }

  received.lines().map(line => copy line)
}

type Parting = reboot | bye | timeout

// ## A slow disk

test "a slow disk holds up only the piston that's being saved" {
  with_server("1m", () => {
    var storer = connect("storer"), player = connect("player")
    storer.play(["on principal-8"])
    set_disk_fault(:slow(2s))
    storer.begin_store(1)
    expect storer.send_as(2, "store 1") == "busy\n"
    player.play(["on flute-8", "press great 60"])
    expect player.lines_after_ok("pipes") == ["principal 60", "bourdon 60"]
    expect player.send(each("store 1", "recall 1")) == "busy\n"

    wait(10s)
    expect storer.listen() == "2 ok\n" and storer.send_as(2, "store 1") == "ok\n"
    expect player.send_as(player.number, "recall 1") == "ok\n"
    expect player.lines_after_ok("pipes") == ["principal 60"]
  })
}

test "a console that waits for a slow disk keeps its chord, and learns how its store ended" {
  with_server(() => {
    var console = connect("console")
    console.play(["on principal-8", "press great 60"])
    set_disk_fault(:slow(8s))
    expect console.insist("store 1") == "ok\n"
    var monitor = connect("monitor")
    expect monitor.lines_after_ok("pipes") == ["principal 60"]
  })
}

test "a console that waits for another's store keeps its chord" {
  with_server(() => {
    var storer = connect("storer"), player = connect("player")
    player.play(["on principal-8", "press great 60"])
    set_disk_fault(:slow(8s))
    storer.begin_store(1)
    expect player.insist(each("recall 1", "store 1")) == "ok\n"
    var monitor = connect("monitor")
    expect monitor.lines_after_ok("pipes") == ["principal 60"]
  })
}

test "a recall gives what was last saved, while another piston is being saved" {
  with_server("1m", () => {
    var storer = connect("storer"), player = connect("player")
    player.play(["on mixture", "store 2", "on flute-8", "store 2", "cancel"])
    set_disk_fault(:slow(2s))
    storer.begin_store(1)
    player.play(["recall 2"])
    expect player.lines_after_ok("drawn") == ["flute-8", "mixture"]
  })
}

test "a store that's repeated after a later request is busy until it's on disk" {
  with_server("1m", () => {
    var console = connect("console")
    set_disk_fault(:slow(2s))
    console.begin_store(1)
    expect console.send_as(2, "ping") == "ok\n"
    expect console.send_as(1, "store 1") == "busy\n"
    wait(10s)
    expect console.listen() == "1 ok\n"
    expect console.send_as(1, "store 1") == "ok\n"
  })
}

test "a store is entered when it takes the knobs, and a request that waits for it isn't yet" {
  with_server("1m", () => {
    var a = connect("a"), b = connect("b"), monitor = connect("monitor")
    set_disk_fault(:slow(2s))
    a.begin_store(1)
    expect a.send_as(1, "store 1") == "busy\n" and b.send_as(1, "recall 1") == "busy\n"
    expect monitor.masked_reply("history 0") == "ok / request 1 T a store 1"
    wait(10s)
    b.play(["recall 1"])
    expect monitor.masked_reply("history 0")
      == "ok / request 1 T a store 1 / request 2 T b recall 1"
  })
}

// ## A console that goes during its save

test "a console that vanishes during a slow save leaves no note stuck" {
  with_server(() => {
    var console = connect("console")
    console.play(["on principal-8", "press great 60"])
    set_disk_fault(:slow(20s))
    console.begin_store(1)
    expect console.send_as(3, "store 1") == "busy\n"
    wait(3s)
    var monitor = connect("monitor")
    expect monitor.lines_after_ok("pipes").is_empty()
  })
}

test "a store goes on after its console has said bye" {
  with_server("1m", () => {
    var leaver = connect("leaver"), other = connect("other")
    leaver.play(["on mixture"])
    set_disk_fault(:slow(2s))
    leaver.begin_store(1)
    expect leaver.send_as(3, "bye") == "ok\n"
    expect leaver.send_as(2, "store 1") == "no-session\n"
    wait(10s)
    expect leaver.listen() == "2 ok\n"
    other.play(["cancel", "recall 1"])
    expect other.lines_after_ok("drawn") == ["mixture"]
  })
}

test "a rebooted console isn't told ok for its store by the end of an earlier one" {
  with_server("1m", () => {
    var before = connect("console")
    set_disk_fault(:slow(2s))
    before.begin_store(1)
    after = say_hello(before.name)
    wait(10s)

    // It takes the next datagram for its reply, and this store is never saved.
    set_disk_fault(:full)
    expect after.send_as(1, "store 2") == "error not-saved\n"
  })
}

test "however the last session ended, a new one is sent nothing that it didn't ask for" {
  parting = each(Parting.all)
  stores = each(1..=3)
  hellos = each(1..=2)
  with_server(() => {
    var console = connect("console")
    set_disk_fault(:slow(5s))
    for piston in 1..=stores { console.begin_store(piston) }

    match parting {
      :reboot => {}
      :bye => expect console.send_as(stores + 1, "bye") == "ok\n"
      :timeout => wait(3.5s)
    }

    for _ in 0..hellos { console = say_hello(console.name) }

    for _ in 0..10 {
      wait(2s)
      expect console.listen() == ""
      console.play(["ping"])
    }

    for piston in 1..=stores { console.play(["recall {piston}"]) }
  })
}

test "a hello during a save costs its own port a repeat, and other consoles nothing" {
  with_server("1m", () => {
    var console = connect("console"), other = connect("other")
    set_disk_fault(:slow(2s))
    console.begin_store(1)
    other.begin_store(2)
    _ = say_hello(console.name)  // It's a late copy of the first hello.
    wait(10s)
    expect other.listen() == "1 ok\n"
    expect console.listen() == "" and console.send_as(1, "store 1") == "ok\n"
  })
}

// ## A disk that fails

test "a full disk refuses a store, and the organ plays on" {
  with_server("1m", () => {
    var console = connect("console")
    console.play(["on mixture", "store 1", "cancel"])
    set_disk_fault(:full)
    expect console.send("store 1") == "error not-saved\n"
    console.play(["recall 1"])
    expect console.lines_after_ok("drawn") == ["mixture"]
    set_disk_fault(:ok)
    wait(30s)
    console.play(["store 2"])
  })
}

test "a sync that fails gets maybe-saved, and the organ plays on" {
  with_server("1m", () => {
    var console = connect("console")
    console.play(["on principal-8", "press great 60"])
    set_disk_fault(:error)
    expect console.send("store 1") == "error maybe-saved\n"
    expect console.lines_after_ok("pipes") == ["principal 60"]
    set_disk_fault(:ok)
    wait(30s)
    console.play(["store 1", "cancel", "recall 1"])
    expect console.lines_after_ok("pipes") == ["principal 60"]
  })
}

test "a console can learn that a store failed, after later requests and stores" {
  with_server("1m", () => {
    var console = connect("console")
    set_disk_fault(:full)
    _ = console.send("store 1")  // These two replies are lost.
    _ = console.send("store 2 choir")
    set_disk_fault(:ok)
    wait(30s)
    console.play(["store 3", "ping"])
    expect console.send_as(1, "store 1") == "error not-saved\n"
    expect console.send_as(2, "store 2 choir") == "error no-such-keyboard choir\n"
    expect console.send("recall 1") == "error empty-piston\n"
  })
}

test "a store that fails is entered again, and a restart empties the history" {
  with_server(() => {
    var a = connect("a")
    (fault, error) = each((DiskFault.full, "error not-saved"), (:error, "error maybe-saved"))
    set_disk_fault(fault)
    expect a.masked_reply("store 1") == error and a.send_as(1, "store 1") == "{error}\n"
    expect a.masked_reply("history 0")
      == "ok / request 1 T a store 1 / request 2 T a store 1 / {error}"

    set_disk_fault(:ok)
    power_loss()
    start([])
    a = say_hello(a.name)
    expect a.masked_reply("history 0") == "ok" and a.masked_reply("state") == "ok / at 0"
  })
}

test "whatever fails, a piston holds its old combination or its new one, and the new if it said ok" {
  with_server(() => {
    var console = connect("console")
    console.play(["on flute-8 mixture", "store 1", "cancel", "on gamba-8 celeste-8"])
    reply = simulate(() => console.exchange_as(5, "store 1"))
    power_loss()
    start([])
    var after = connect("after")
    after.play(["recall 1"])
    drawn = after.lines_after_ok("drawn")
    if drawn == ["gamba-8", "celeste-8"] {
      expect reply != "5 error not-saved\n"
    } else {
      expect drawn == ["flute-8", "mixture"] and reply != "5 ok\n"
    }
  })
}

test "whatever fails, a store in a burst is told only what became of it" {
  with_server("1m", () => {
    var console = connect("console")
    console.play(["on mixture", "store 1", "off mixture", "on gamba-8"])
    burst = ["5 store 1", "6 cancel", "5 store 1"]
    since = checkpoint()
    var replies = simulate(() => console.send_burst(burst))
    if since.was_logged("memory is short") {
      expect since.exit_codes() == [1]
      start([])
    }

    replies += console.send_burst(burst)
    expect not replies.has("5 old")
    expect replies.any(reply => reply.starts_with("5 ") and reply != "5 busy")

    power_loss()
    start([])
    var after = connect("after")
    after.play(["recall 1"])
    drawn = after.lines_after_ok("drawn")
    if drawn == ["gamba-8"] {
      expect not replies.has("5 error not-saved")
    } else {
      expect drawn == ["mixture"] and not replies.has("5 ok")
    }
  })
}
