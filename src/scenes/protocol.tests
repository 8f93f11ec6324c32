// Hellos, tokens and datagrams, and requests that are repeated or out of order.
import server/scenarios { udp_connect_to, write_bytes }
import ./client { connect, exchange, say_hello, with_server }

with scenarios

// ## Numbered requests

test "requests are carried out once each, and in order" {
  with_server(() => {
    console = connect("console")
    expect console.send_as(2, "ping") == "resend 1\n"
    expect console.send_as(1, "dance") == "error bad-command\n"
    expect console.send_as(1, "ping") == "error bad-command\n"
    expect console.send_as(2, "ping") == "ok\n"
    expect console.send_as(3, "ping") == "ok\n"
    expect console.send_as(1, "bye") == "error bad-command\n"
    expect console.send_as(2, "bye") == "old\n"
    expect console.send_as(Int.max_value(), "bye") == "resend 4\n"
    expect console.send_as(4, "bye") == "ok\n"
    expect console.send_as(5, "ping") == "no-session\n"
  })
}

test "a late copy of a press doesn't undo its release" {
  with_server(() => {
    var console = connect("console")
    console.play(["on principal-8", "press great 60", "release great 60"])
    expect console.send_as(2, "press great 60") == "old\n"
    expect console.lines_after_ok("pipes").is_empty()
  })
}

test "a console can learn that a release, a recall or a mistyped store was refused" {
  with_server(() => {
    var console = connect("console")
    console.play(["on principal-8", "press great 60"])
    refused = ["release great 60 6", "recall 5", "store 10000"]
    for command in refused { _ = console.send(command) }  // These replies are lost.

    console.play(["ping"])
    expect console.send_as(3, refused[0]) == "error no-such-key 6\n"
    expect console.send_as(4, refused[1]) == "error empty-piston\n"
    expect console.send_as(5, refused[2]) == "error bad-command\n"
  })
}

test "a datagram of 8,192 bytes is carried out, and a longer one is ignored" {
  with_server(() => {
    var a = connect("a")
    a.play(["on principal-8"])
    expect exchange("a", "{a.token} 2 press great 60".pad_end(8193)) == ""
    expect exchange("a", "{a.token} 2 press great 64".pad_end(8192)) == "2 ok\n"
    expect a.send_as(3, "pipes") == "ok\nprincipal 64\n"
  })
}

// ## Hellos and strangers

test "a hello that was refused gets the place of a console that has said bye" {
  with_server("1m", () => {
    var consoles = List.filled_by(256, i => connect("console-{i}"))
    for edit console in consoles { console.play(["ping"]) }

    udp_connect_to("late", 8090)
    expect exchange("late", "hello pipe-organ-action/1 late") == "error too-many-consoles\n"
    consoles[100].play(["bye"])
    var late = say_hello("late")
    expect late.masked_reply("history 1") == "ok"
  })
}

test "a token works only from its own address" {
  with_server(() => {
    var console = connect("console")
    udp_connect_to("thief", 8090)
    expect exchange("thief", "{console.token} 1 bye") == "1 no-session\n"
    expect console.send("ping") == "ok\n"
  })
}

test "a stranger is never sent more than it sent" {
  with_server(() => {
    udp_connect_to("stranger", 8090)
    for shortest in ["hello pipe-organ-action/1 a", "{"a".repeat(22)} 1"] {
      expect 0 < exchange("stranger", shortest).size <= shortest.size
    }
  })
}

test "bytes that aren't text can't pass for a token, and draw a longer reply" {
  with_server(() => {
    udp_connect_to("stranger", 8090)
    datagram = concat([List.filled(7, u8(0xff)), "a 1"])
    expect write_bytes("stranger", datagram, 100ms).bytes().size <= datagram.size
  })
}

test "other protocols, and the server's own replies, get no reply" {
  with_server(() => {
    token = connect("console").token
    for text in ["hello", "hello other/1 a", "ok {token}\n", "1 no-session\n", "{token} 0 ping"] {
      expect exchange("console", text) == ""
    }
  })
}
