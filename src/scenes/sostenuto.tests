// Catching and freeing keys. src/scenes/vanishing.tests has the consoles that go while they latch.
import tasks
import server/scenarios { power_loss, start }
import ../replay { Replay }
import ./client { Reader, catch_middle_c, connect, say_hello, with_server }

with scenarios

test "a caught chord is held until it's unlatched" {
  with_server(() => {
    var a = connect("a")
    a.play(["on principal-8", "press great 60 64", "latch great", "release great 60 64"])
    expect a.masked_reply("pipes") == "ok / principal 60 64"
    expect a.masked_reply("state")
      == "ok / at 4 / down a great 60 64 / on principal-8 / speak principal 60 64"
    a.play(["unlatch great"])
    expect a.masked_reply("history 2")
      == [
        "ok / request 3 T a latch great / request 4 T a release great 60 64",
        "request 5 T a unlatch great / up a great 60 64 / silent principal 60 64 / wind main P",
      ].join(" / ")
  })
}

test "a tune over a caught key isn't caught, unless another latch adds it" {
  with_server(() => {
    var a = connect("a")
    a.play(["on principal-8", "press great 48", "latch great", "release great 48"])
    a.play(["press great 72", "release great 72"])
    expect a.masked_reply("pipes") == "ok / principal 48"
    a.play(["press great 55", "latch great", "release great 55"])
    expect a.masked_reply("pipes") == "ok / principal 48 55"
    a.play(["unlatch great"])
    expect a.masked_reply("pipes") == "ok"
  })
}

test "unlatch leaves down the keys that are still pressed, or pressed again" {
  with_server(() => {
    var a = connect("a")
    a.play(["on principal-8", "press great 60 64 67", "latch great", "release great 60 64"])
    a.play(["press great 64", "unlatch great"])
    expect a.masked_reply("history 4")
      == [
        "ok / request 5 T a press great 64",
        "request 6 T a unlatch great / up a great 60 / silent principal 60 / wind main P",
      ].join(" / ")
    expect a.masked_reply("pipes") == "ok / principal 64 67"
    a.play(["release great 64 67"])
    expect a.masked_reply("pipes") == "ok"
  })
}

test "stops change under a caught key" {
  with_server(() => {
    var a = connect("a")
    a.play(["on principal-8", "store 1", "press great 60", "latch great", "release great 60"])
    a.play(["cancel"])
    expect a.masked_reply("pipes") == "ok"
    a.play(["on gamba-8 swell-to-great"])
    expect a.masked_reply("pipes") == "ok / gamba 60"
    a.play(["recall 1"])
    expect a.masked_reply("pipes") == "ok / principal 60"
  })
}

test "a latch catches only its keyboard's own keys" {
  with_server(() => {
    var a = connect("a")
    a.play(["on gamba-8 swell-to-great", "press great 60", "press swell 67", "latch swell"])
    a.play(["release great 60", "release swell 67"])
    expect a.masked_reply("pipes") == "ok / gamba 67"
    a.play(["unlatch great"])
    expect a.masked_reply("pipes") == "ok / gamba 67"
  })
}

test "a key that a separate toe stud catches is still its player's, and either can free it" {
  with_server(() => {
    var (a, b) = catch_middle_c()
    expect a.masked_reply("why principal 60") == "ok / a great 60 principal-8"
    edit sender = if each(true, false) { a } else { b }
    sender.play(["unlatch great"])
    expect sender.masked_reply("history 4")
      == "ok / request 5 T {sender.name} unlatch great"
        + " / up a great 60 / silent principal 60 / wind main P"
  })
}

test "a latch needs one known keyboard, and with nothing down catches nothing" {
  with_server(() => {
    var a = connect("a")
    for verb in ["latch", "unlatch"] {
      expect a.masked_reply("{verb} choir") == "error no-such-keyboard choir"
      expect a.masked_reply(verb) == "error bad-command"
      expect a.masked_reply("{verb} great 60") == "error bad-command"
    }

    a.play(["unlatch great", "on principal-8", "latch great", "press great 60", "release great 60"])
    expect a.masked_reply("pipes") == "ok"
  })
}

test "a key is caught for each console that holds it then, and not for one that presses it later" {
  with_server(() => {
    var (a, b) = catch_middle_c()
    var c = connect("c")
    b.play(["press great 60", "latch great", "release great 60"])
    c.play(["press great 60", "release great 60", "unlatch great"])
    expect a.masked_reply("history 7")
      == [
        "ok / request 8 T c press great 60 / down c great 60",
        "request 9 T c release great 60 / up c great 60",
        "request 10 T c unlatch great / up a great 60 / up b great 60",
        "silent principal 60 / wind main P",
      ].join(" / ")
  })
}

test "the sostenuto isn't a knob, and a restart forgets it" {
  with_server(() => {
    var a = connect("a")
    parts = a.masked_reply("layout")
    a.play(["on principal-8", "press great 60", "latch great", "store 1"])
    expect a.masked_reply("drawn") == "ok / principal-8" and a.masked_reply("layout") == parts
    power_loss()
    start([])
    a = say_hello(a.name)
    a.play(["press great 60", "recall 1", "release great 60"])
    expect a.masked_reply("pipes") == "ok"
  })
}

test "consoles that latch and unlatch at the same time cut off no finger, and can be followed" {
  with_server(() => {
    var readers = ["a", "b", "c"].map(name => Reader { client: connect(name) })
    readers[0].client.play(["on principal-8"])
    simulate(only: [], () => tasks.each(edit readers, (i, reader) => {
      reader.client.play(["press great {60 + i} {70 + i}"])
      reader.replay = Replay(reader.client.lines_after_ok("state"))
      for command in ["latch great", "release great {70 + i}", "unlatch great"] {
        reader.client.play([command])
        reader.client.follow(edit reader.replay)
        expect reader.replay.active.has("pipe principal {60 + i}")
      }
    }))

    for edit reader in readers {
      reader.client.follow(edit reader.replay)
      expect reader.replay == Replay(reader.client.lines_after_ok("state"))
      expect reader.client.lines_after_ok("pipes") == ["principal 60 61 62"]
    }
  })
}
