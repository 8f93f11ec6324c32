// What's entered in the history, and how it's read.
import tasks
import server/scenarios { wait }
import ../replay { Replay }
import ./client { Reader, connect, with_server }

with scenarios

// ## What's entered

test "any console can read another's refusals" {
  with_server(() => {
    var a = connect("a"), b = connect("b")
    for _ in 0..2 {
      expect a.send_as(1, "press great 60 6") == "error no-such-key 6\n"
    }

    expect a.send_as(3, "cancel") == "resend 2\n"
    expect a.send_as(2, "prés   60") == "error bad-command\n"
    expect b.masked_reply("history 0")
      == "ok / request 1 T a press great 60 6 / error no-such-key 6"
        + " / request 2 T a pr?s 60 / error bad-command"
    expect b.masked_reply("history 9") == "error no-such-entry 9"
    expect b.masked_reply("history 2") == "ok / request 3 T b history 9 / error no-such-entry 9"
    for command in ["history", "history -1", "history +1", "history 0 1", "history 0x", ""] {
      expect b.masked_reply(command) == "error bad-command"
    }

    expect b.masked_reply("history 8") == "ok / request 9 T b / error bad-command"
  })
}

test "hellos, pings, polls and requests out of turn make no entry" {
  with_server(() => {
    var a = connect("a")
    a.play(["cancel", "ping"])
    for poll in ["layout", "drawn", "pipes", "wind", "why principal 60", "history 0", "state"] {
      _ = a.lines_after_ok(poll)
    }

    a.play(["cancel"])
    for number in [1, a.number, a.number + 2] { _ = a.send_as(number, "cancel") }

    expect a.masked_reply("history 0") == "ok / request 1 T a cancel / request 2 T a cancel"
  })
}

test "the history shows a contact that bounces" {
  with_server(() => {
    var a = connect("a"), b = connect("b")
    a.play(["on principal-8", "press great 60"])
    wait(1s)
    a.play(["release great 60", "press great 60"])
    expect b.masked_reply("history 1")
      == [
        "ok",
        "request 2 T a press great 60 / down a great 60 / speak principal 60 / wind main 800",
        "request 3 T a release great 60 / up a great 60 / silent principal 60 / wind main P",
        "request 4 T a press great 60 / down a great 60 / speak principal 60 / wind main P",
      ].join(" / ")
    expect b.masked_reply("history 4") == "ok"
  })
}

test "an entry has just the keys and pipes that really moved" {
  with_server(() => {
    var a = connect("a"), b = connect("b")
    a.play(["on principal-8 octave-4", "press great 48", "press great 60", "release great 48"])
    b.play(["press great 60", "press great 60"])
    expect a.masked_reply("state")
      == [
        "ok / at 6 / down a great 60 / down b great 60",
        "on principal-8 octave-4 / speak principal 60 72",
      ].join(" / ")

    a.play(["bye"])
    expect b.masked_reply("history 2")
      == [
        "ok",
        "request 3 T a press great 60 / down a great 60 / speak principal 72 / wind main P",
        "request 4 T a release great 48 / up a great 48 / silent principal 48 / wind main P",
        "request 5 T b press great 60 / down b great 60",
        "request 6 T b press great 60",
        "request 7 T a bye / up a great 60",
      ].join(" / ")
  })
}

test "a recall under a key is one entry" {
  with_server(() => {
    var a = connect("a")
    a.play(["on swell-to-great gamba-8 flute-8", "store 1", "cancel", "on principal-8 flute-8"])
    a.play(["press great 60", "recall 1"])
    expect a.masked_reply("history 1").starts_with("ok / request 2 T a store 1 / request 3 ")
    expect a.masked_reply("history 5")
      == [
        "ok / request 6 T a recall 1 / off principal-8 / on gamba-8 swell-to-great",
        "silent principal 60 / speak gamba 60 / wind main P / wind swell-box 950",
      ].join(" / ")
  })
}

// ## Reading it

test "a number beyond the newest entry is refused, up to 100 digits" {
  with_server(() => {
    var a = connect("a")
    expect a.masked_reply("history 00") == "ok"
    for number in ["1", "9223372036854775808", "9".repeat(100)] {
      expect a.masked_reply("history 0{number}") == "error no-such-entry {number}"
    }

    expect a.masked_reply("history {"9".repeat(101)}") == "error bad-command"
  })
}

test "a reply ends after the entry that brings it to 1,000 items" {
  with_server(() => {
    var a = connect("a")
    notes = List.filled_by(61, at => "{36 + at}").join(" ")
    for _ in 0..10 { a.play(["press great {notes}", "release great {notes}"]) }

    lines = a.joined_parts("history 0").lines().map(line => copy line)
    expect lines.size == 1 + 2 * 17 + 1 and lines[0] == "ok" and lines[35] == "more 3"
    for number in 1..=17 {
      (verb, move) = if number % 2 == 1 { ("press", "down") } else { ("release", "up") }
      expect lines[2 * number - 1].starts_with("request {number} ")
      expect lines[2 * number - 1].ends_with(" a {"{verb} great {notes}"[..100]}")
      expect lines[2 * number] == "{move} a great {notes}"
    }
  })
}

test "a state and the entries after it give a later state, while consoles play at the same time" {
  with_server(() => {
    var readers = ["a", "b", "c"].map(name => Reader { client: connect(name) })
    readers[0].client.play(["on flute-8 octave-4", "store 1", "on principal-8", "press great 48"])
    simulate(only: [], () => tasks.each(edit readers, (i, reader) => {
      reader.client.play(["press great 60 {61 + i}"])
      reader.replay = Replay(reader.client.lines_after_ok("state"))
      for command in [["recall 1", "on mixture", "off flute-8"][i], "release great 60"] {
        reader.client.play([command])
        reader.client.follow(edit reader.replay)
      }
    }))

    for edit reader in readers {
      reader.client.follow(edit reader.replay)
      expect reader.replay == Replay(reader.client.lines_after_ok("state"))
        and reader.replay.at == 13
    }
  })
}
