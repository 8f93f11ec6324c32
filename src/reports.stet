// The answers to polls, as lines of words.
import ./action { Action, Key, Pipe, Reason, is_as_short, reaches }
import ./history { ConsoleKeys, Entry, Moves, Page }
import ./layout { BellowsId, KeyboardId, KnobId, Layout, Note }
import ./names { Name }
import ./sessions { Sessions }
import ./wind { Wind }

const max_reasons = 1000

pub fn parts(layout: Layout) -> Text {
  var lines = ""
  for bellows in layout.bellows { lines.add("bellows {bellows.name} {bellows.pressure}\n") }
  for rank in layout.ranks {
    lines.add("rank {rank.name} {rank.compass.low} {rank.compass.high}\n")
  }

  for keyboard in layout.keyboards {
    lines.add("keyboard {keyboard.name} {keyboard.compass.low} {keyboard.compass.high}\n")
  }

  for id: KnobId, knob in layout.knobs {
    kind = if layout.couplers.any(coupler => coupler.knob == id) { "coupler" } else { "stop" }
    lines.add("{kind} {knob.name} {layout.keyboards[knob.keyboard].name}\n")
  }

  lines
}

pub fn knobs(layout: Layout, drawn: Set<KnobId>) -> Text {
  drawn.keys().sorted().map(knob => "{layout.knobs[knob].name}\n").join("")
}

// A line for each rank that has any of these pipes, with its notes from low to high.
pub fn pipes(layout: Layout, listed: [Pipe], prefix: Str = "") -> Text {
  var lines = ""
  in_order = listed.sorted_by(pipe => (pipe.rank, pipe.note))
  for of_rank in in_order.chunks_by(pipe => pipe.rank) {
    lines.add("{prefix}{layout.ranks[of_rank[0].rank].name}")
    for pipe in of_rank { lines.add(" {pipe.note}") }

    lines.add("\n")
  }

  lines
}

pub fn gauges(layout: Layout, wind: Wind) -> Text {
  var lines = ""
  for id: BellowsId, bellows in layout.bellows {
    gauge = wind.gauge(id)
    lines.add("{bellows.name} {gauge.pressure} {gauge.flow}\n")
  }

  lines
}

// ## The history

pub fn page(layout: Layout, found: Page) -> Text {
  var lines = ""
  if found.lost > 0 { lines.add("lost {found.lost}\n") }
  for at, entry in found.entries { lines.add(entry_lines(layout, found.first + at, entry)) }

  if found.more > 0 { lines.add("more {found.more}\n") }
  lines
}

pub fn state(layout: Layout, newest: Size, moves: Moves) -> Text {
  "at {newest}\n{move_lines(layout, moves)}"
}

fn entry_lines(layout: Layout, number: Int, entry: Entry) -> Text {
  var lines = match entry.cause {
    :request(console, "") => "request {number} {entry.ms} {console}\n"
    :request(console, words) => "request {number} {entry.ms} {console} {words}\n"
    :vanish => "vanish {number} {entry.ms}\n"
  }

  if entry.refusal is some(refusal) { lines.add(refusal.line()) }
  lines.add(move_lines(layout, entry.moves))
  for (bellows, pressure) in entry.pressures {
    lines.add("wind {layout.bellows[bellows].name} {pressure}\n")
  }

  lines
}

fn move_lines(layout: Layout, moves: Moves) -> Text {
  key_lines(layout, "up", moves.up)
    + key_lines(layout, "down", moves.down)
    + knob_line(layout, "off", moves.off)
    + knob_line(layout, "on", moves.on)
    + pipes(layout, moves.silent, "silent ")
    + pipes(layout, moves.speak, "speak ")
}

// A line for each session and keyboard, in order of name, keyboard and notes.
fn key_lines(layout: Layout, verb: Str, sessions: [ConsoleKeys]) -> Text {
  var rows = List<(Name, KeyboardId, List<Note>)>()
  for ConsoleKeys { console, keys } in sessions {
    in_order = keys.sorted_by(key => (key.keyboard, key.note))
    for of_keyboard in in_order.chunks_by(key => key.keyboard) {
      rows.push((console, of_keyboard[0].keyboard, of_keyboard.map(key => key.note)))
    }
  }

  rows.sort()
  var lines = ""
  for (console, keyboard, notes) in rows {
    lines.add("{verb} {console} {layout.keyboards[keyboard].name}")
    for note in notes { lines.add(" {note}") }

    lines.add("\n")
  }

  lines
}

fn knob_line(layout: Layout, verb: Str, moved: [KnobId]) -> Text {
  if moved.is_empty() { return "" }
  "{verb} {moved.sorted().map(knob => layout.knobs[knob].name).join(" ")}\n"
}

// ## Why a pipe sounds

data Line { console: Name, reason: Reason }

// `more` counts the lines that there was no room for.
data Explanation { lines: List<Line> = [], more: Size = 0 }

// The console holds the key, which sounds the pipe this way, and by no fewer couplers to that stop.
spec fn is_true(line: Line, action: Action, sessions: Sessions, pipe: Pipe) -> Bool {
  sessions.is_held_by(line.console, line.reason.key)
    and reaches(action, line.reason, pipe)
    and every other: Reason {
      if reaches(action, other, pipe) and is_as_short(other, line.reason) {
        other.couplers.size == line.reason.couplers.size
      }
    }
}

// It has a line for this console, key and stop, unless it says that there are more.
spec fn Explanation.covers(self, console: Name, reason: Reason) -> Bool {
  @more > 0 or any line in @lines { line.console == console and is_as_short(line.reason, reason) }
}

fn explain(action: Action, sessions: Sessions, pipe: Pipe) -> Explanation {
  // **Every line is true,** and none is left out unless there are 1,000 already.
  claim every line in result.lines { is_true(line, action, sessions, pipe) }
  claim result.lines.size <= 1000 and (result.more == 0 or result.lines.size == 1000)
  claim every console: Name {
    every reason: Reason {
      if sessions.is_held_by(console, reason.key) and reaches(action, reason, pipe) {
        result.covers(console, reason)
      }
    }
  }

  var found = Explanation {}
  keys = sessions.held_keys().keys().sorted_by(key => (key.keyboard, key.note))
  for at, key in keys {
    invariant every line in found.lines { is_true(line, action, sessions, pipe) }
    invariant found.is_within_limit()
    invariant every console: Name {
      every reason: Reason {
        if keys[..at].has(reason.key)
            and sessions.is_held_by(console, reason.key)
            and reaches(action, reason, pipe) {
          found.covers(console, reason)
        }
      }
    }

    found.add(sessions.holders_of(key), action.reasons(key, pipe))
  }

  found
}

spec fn Explanation.is_within_limit(self) -> Bool {
  @lines.size <= max_reasons and (@more == 0 or @lines.size == max_reasons)
}

// Adds a line for each of these consoles with each of these reasons.
fn Explanation.add(edit self, consoles: [Name], reasons: [Reason]) {
  claim (old @lines).is_prefix_of(@lines) and @more >= old @more
  claim if (old self).is_within_limit() { @is_within_limit() }
  claim every line in @lines {
    (old @lines).has(line) or (consoles.has(line.console) and reasons.has(line.reason))
  }

  claim @more > 0 or every reason in reasons {
    every console in consoles { @lines.has(Line { console, reason }) }
  }

  for reason in reasons {
    for console in consoles {
      if @lines.size < max_reasons { @lines.push(Line { console, reason }) } else { @more += 1 }
    }
  }
}

// A line for each console, held key and stop that sound the pipe.
pub fn why(layout: Layout, action: Action, sessions: Sessions, pipe: Pipe) -> Text {
  // **A sounding pipe always has a reason,** and a silent one has none.
  claim result.is_empty() == not any reason: Reason {
    sessions.is_held(reason.key) and reaches(action, reason, pipe)
  }

  Explanation { lines, more } = explain(action, sessions, pipe)
  var text = ""
  for line in lines { text.add("{line.console} {describe(layout, line.reason)}\n") }

  if more > 0 { text.add("more {more}\n") }
  text
}

fn describe(layout: Layout, reason: Reason) -> Text {
  var words = "{layout.keyboards[reason.key.keyboard].name} {reason.key.note}"
  for coupler in reason.couplers { words.add(" {layout.knobs[coupler.knob].name}") }

  "{words} {layout.knobs[reason.stop.knob].name}"
}
