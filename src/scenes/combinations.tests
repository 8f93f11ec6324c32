// Storing and recalling on a disk that works. src/scenes/saves.tests has one that's slow or fails.
import tasks
import server/scenarios { power_loss, send_sigterm, start, write_file }
import ../organ_file { with_stops_reversed }
import ../village
import ./client { connect, say_hello, with_server }

with scenarios

fn restart_with(organ: Str) {
  send_sigterm()
  write_file("organ.json", organ)
  start([])
}

test "a console that polls during recalls never sees half of one" {
  with_server(() => {
    var clients = [connect("organist"), connect("monitor")]
    clients[0].play([
      "on flute-8 mixture",
      "store 1",
      "cancel",
      "on principal-8 octave-4",
      "store 2",
    ])
    clients[0].play(["press great 60"])
    whole: List<Text> = ["principal 60 72", "bourdon 60, quint 79, fifteenth 84"]
    simulate(only: [], () => tasks.each(edit clients, (i, client) => {
      for piston in [1, 2, 1] {
        if i == 0 { client.play(["recall {piston}"]) }
        expect whole.has(client.lines_after_ok("pipes").join(", "))
      }
    }))
  })
}

test "combinations outlast a power cut, and keys and stops don't" {
  with_server(() => {
    var before = connect("before")
    before.play(["on mixture", "press great 60", "store 7"])
    power_loss()
    start([])
    expect before.send("ping") == "no-session\n"
    var after = connect("after")
    expect after.lines_after_ok("drawn").is_empty()
    after.play(["recall 7"])
    expect after.lines_after_ok("drawn") == ["mixture"] and after.lines_after_ok("pipes").is_empty()
  })
}

test "combinations go by name, so they outlast changes to the organ file" {
  with_server(() => {
    var a = connect("a")
    a.play(["on flute-8 mixture", "store 1", "off mixture", "store 2"])

    restart_with(with_stops_reversed(village.file.replace("mixture", "fourniture")))
    a = say_hello(a.name)
    a.play(["on fourniture"])
    expect a.masked_reply("recall 1") == "error no-such-knob mixture"
    expect a.masked_reply("drawn") == "ok / fourniture"
    a.play(["recall 2"])
    expect a.masked_reply("drawn") == "ok / flute-8"

    restart_with(village.file)
    a = say_hello(a.name)
    a.play(["recall 1"])
    expect a.masked_reply("drawn") == "ok / flute-8 / mixture"
  })
}
