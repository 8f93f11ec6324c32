// A reader that takes a `state` and applies the entries after it, going by their words alone.

// `active` has a text for each key that's down, knob that's on and pipe that sounds. A key is there
// once for each session that holds it.
pub data Replay { at: Int = 0, active: List<Text> = [] }

// These are the lines of `state` that follow `ok`.
pub fn Replay.new(state: [Text]) -> Replay {
  var replay = Replay { at: state[0].trim_prefix("at ").to_int() else panic("no number") }
  replay.apply(state[1..])
  replay
}

// These are the lines of `history` that follow `ok`.
pub fn Replay.apply(edit self, lines: [Text]) {
  for line in lines {
    words = line.words().list()
    match words[0] {
      "request" | "vanish" => {
        @at += 1
        expect words[1] == "{@at}"
      }
      "up" | "down" => @move("key {words[1]} {words[2]}", words[3..], words[0] == "down")
      "off" | "on" => @move("knob", words[1..], words[0] == "on")
      "silent" | "speak" => @move("pipe {words[1]}", words[2..], words[0] == "speak")
      else => expect words[0] is "error" | "wind"
    }
  }

  @active.sort()
}

fn Replay.move(edit self, owner: Str, items: [Str], is_starting: Bool) {
  expect not items.is_empty()
  for item in items {
    name = "{owner} {item}"
    if is_starting {
      expect owner.starts_with("key ") or not @active.has(name)
      @active.push(name)
    } else {
      _ = @active.remove(@active.find(name) else panic("{name} stopped twice"))
    }
  }
}
