// Keys and knobs, the pipes that they sound, and the wind that those draw.
import tasks
import server/scenarios { wait }
import ../village
import ./client { Client, connect, say_hello, with_server }

with scenarios

fn Client.pressures(edit self) -> List<Int> {
  @lines_after_ok("wind")
    .map(line => (line.words().get(1) else "").to_int() else panic("no pressure: {line}"))
}

// ## Keys and stops

test "a console can ask how the organ is built" {
  with_server(() => {
    var console = connect("console")
    lines = console.lines_after_ok("layout")
    expect lines[..2] == ["timeout 3000", "bellows main 800"]
    expect lines.has("rank celeste 48 96") and lines.has("keyboard pedal 36 67")
    expect lines.has("stop mixture great") and lines.has("coupler great-to-pedal pedal")
  })
}

test "stops and couplers change under a held chord" {
  with_server(() => {
    var console = connect("console")
    console.play(["press great 67 60 64"])
    expect console.lines_after_ok("pipes").is_empty()
    console.play(["on swell-to-great gamba-8 principal-8"])
    expect console.lines_after_ok("drawn") == ["principal-8", "gamba-8", "swell-to-great"]
    expect console.lines_after_ok("pipes") == ["principal 60 64 67", "gamba 60 64 67"]
    console.play(["off swell-to-great", "release great 64"])
    expect console.lines_after_ok("pipes") == ["principal 60 67"]
    console.play(["cancel"])
    expect console.lines_after_ok("pipes").is_empty() and console.lines_after_ok("drawn").is_empty()
  })
}

test "a borrowed pipe sounds until the last key that reaches it comes up" {
  with_server(() => {
    var console = connect("console")
    console.play(["on principal-8 octave-4 bass-8", "press great 48 60", "press pedal 60"])
    expect console.lines_after_ok("pipes") == ["principal 48 60 72"]
    console.play(["release great 60", "release pedal 60"])
    expect console.lines_after_ok("pipes") == ["principal 48 60"]
    console.play(["release great 48"])
    expect console.lines_after_ok("pipes").is_empty()
  })
}

test "a command with a mistake in it changes nothing" {
  with_server(() => {
    var console = connect("console")
    console.play(["on bass-8", "press pedal 36"])
    expect console.send("press pedal 67 68") == "error no-such-key 68\n"
    expect console.send("release pedal 36 35") == "error no-such-key 35\n"
    expect console.send("press choir 60") == "error no-such-keyboard choir\n"
    expect console.send("on subbass-16 tuba") == "error no-such-knob tuba\n"
    expect console.send("off bass-8 tuba") == "error no-such-knob tuba\n"
    for command in ["press pedal", "press pedal 40 128", "press pedal -1", "on", "cancel all", ""] {
      expect console.send(command) == "error bad-command\n"
    }

    expect console.lines_after_ok("pipes") == ["principal 36"]
  })
}

test "consoles that play at the same time don't disturb one another" {
  with_server(() => {
    var clients = List.filled_by(3, i => connect("console-{i}"))
    clients[0].play(["on principal-8"])
    simulate(only: [], () => tasks.each(edit clients, (i, client) => {
      client.play(["press great 48 {60 + i} {70 + i}", "release great {70 + i}"])
      if i > 0 { client.play(["release great 48"]) }
    }))

    expect clients[1].lines_after_ok("pipes") == ["principal 48 60 61 62"]
  })
}

// ## Why a pipe sounds

test "a pipe gives every key and stop that sound it" {
  with_server(() => {
    var nave = connect("nave"), loft = connect("loft")
    nave.play(["on flute-8 flute-4 subbass-16 swell-to-great great-to-swell great-to-pedal"])
    nave.play(["press pedal 48", "press great 60 61"])
    loft.play(["press great 60"])
    expect nave.lines_after_ok("why bourdon 60") == [
      "loft great 60 flute-8",
      "nave great 60 flute-8",
      "nave pedal 48 great-to-pedal swell-to-great flute-4",
    ]
    expect nave.lines_after_ok("why bourdon 62").is_empty()
    expect nave.send("why tuba 60") == "error no-such-rank tuba\n"
    expect nave.send("why celeste 47") == "error no-such-pipe 47\n"
  })
}

test "two consoles of one name that hold a key each get a line" {
  with_server(() => {
    var before = connect("console")
    before.play(["on principal-8", "press great 60"])
    var after = say_hello(before.name)
    after.play(["press great 60"])
    line: Text = "console great 60 principal-8"
    expect after.lines_after_ok("why principal 60") == [line, line]
    before.play(["bye"])
    expect after.lines_after_ok("why principal 60") == [line]
  })
}

test "a reason names the shortest of several ways to a stop" {
  with_server(() => {
    var console = connect("console")
    console.play(["on gamba-8 great-to-pedal swell-to-great swell-to-pedal", "press pedal 36"])
    expect console.lines_after_ok("why gamba 36") == ["console pedal 36 swell-to-pedal gamba-8"]
  })
}

test "a stop that has a rank at several pitches is one reason, by its shortest way" {
  shifts = each([12, 24], [24, 12], [24, 24])
  ranks = shifts.map(shift => "\{\"rank\": \"gamba\", \"shift\": {shift}}").join(", ")
  with_server(organ: village.file.replace(`{"rank": "celeste"}`, ranks), () => {
    var console = connect("console")
    console.play(["on celeste-8 swell-octave", "press swell 60"])
    expect console.lines_after_ok("why gamba 84") == ["console swell 60 celeste-8"]
    expect console.lines_after_ok("why gamba 96") == ["console swell 60 swell-octave celeste-8"]
  })
}

// ## Wind

test "a chord sags only the bellows that it draws on, which then recovers" {
  with_server("1m", () => {
    var console = connect("console")
    expect console.lines_after_ok("wind") == ["main 800 0", "swell-box 950 0"]
    console.play(["on principal-8", "press great 36 48 60"])
    wait(10s)

    // 4200 at full pressure
    expect console.lines_after_ok("wind") == ["main 794 4186", "swell-box 950 0"]
    console.play(["release great 36 48 60"])
    wait(10s)
    expect console.lines_after_ok("wind") == ["main 800 0", "swell-box 950 0"]
  })
}

test "a pipe draws its air once, however many stops borrow it" {
  with_server("1m", () => {
    var console = connect("console")
    console.play(["on octave-4", "press great 36"])
    wait(10s)
    alone = console.lines_after_ok("wind")
    console.play(["on bass-8", "press pedal 48"])
    wait(10s)
    expect console.lines_after_ok("wind") == alone and alone[0] == "main 798 1199"
  })
}

test "pipes go on sounding when an arm on the keys exhausts the wind" {
  with_server("1m", () => {
    var console = connect("console")
    cluster = List.filled_by(24, i => "{36 + i}").join(" ")
    console.play(["on trombone-16 trumpet-8 swell-to-pedal", "press pedal {cluster}"])
    pipes = console.lines_after_ok("pipes")
    wait(30s)
    expect console.pressures() == [800, 152] and console.lines_after_ok("pipes") == pipes
  })
}

test "a recall changes the stops and the wind under a held chord" {
  with_server("1m", () => {
    var console = connect("console")
    console.play(["on gamba-8 swell-to-great", "store 1", "on flute-4", "store 2 swell", "cancel"])
    console.play(["on principal-8", "press great 60 64", "recall 1"])
    expect console.lines_after_ok("pipes") == ["gamba 60 64"]
    wait(10s)
    expect console.pressures() == [800, 947]
    console.play(["on flute-8 trumpet-8", "recall 2"])
    expect console.lines_after_ok("drawn") == ["flute-8", "gamba-8", "flute-4", "swell-to-great"]
    expect console.send("recall 9999") == "error empty-piston\n"
    expect console.send("store 3 choir") == "error no-such-keyboard choir\n"
    expect console.send(each("store 0", "recall 10000")) == "error bad-command\n"
  })
}
