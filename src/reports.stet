// The answers to polls, as lines of words.
import ./action { Action, Pipe, Reason }
import ./layout { BellowsId, KnobId, Layout }
import ./sessions { Sessions }
import ./wind { Wind }

const max_reasons = 1000

pub fn parts(layout: Layout) -> Text {
  var lines = ""
  for bellows in layout.bellows { lines.add("bellows {bellows.name} {bellows.pressure}\n") }
  for rank in layout.ranks {
    lines.add("rank {rank.name} {rank.compass.low} {rank.compass.high}\n")
  }

  for keyboard in layout.keyboards {
    lines.add("keyboard {keyboard.name} {keyboard.compass.low} {keyboard.compass.high}\n")
  }

  for id: KnobId, knob in layout.knobs {
    kind = if layout.couplers.any(coupler => coupler.knob == id) { "coupler" } else { "stop" }
    lines.add("{kind} {knob.name} {layout.keyboards[knob.keyboard].name}\n")
  }

  lines
}

pub fn knobs(layout: Layout, drawn: Set<KnobId>) -> Text {
  drawn.keys().sorted().map(knob => "{layout.knobs[knob].name}\n").join("")
}

// A line for each rank that's sounding, with its notes from low to high.
pub fn pipes(layout: Layout, sounding: Set<Pipe>) -> Text {
  var lines = ""
  in_order = sounding.keys().sorted_by(pipe => (pipe.rank, pipe.note))
  for of_rank in in_order.chunks_by(pipe => pipe.rank) {
    lines.add(layout.ranks[of_rank[0].rank].name)
    for pipe in of_rank { lines.add(" {pipe.note}") }

    lines.add("\n")
  }

  lines
}

pub fn gauges(layout: Layout, wind: Wind) -> Text {
  var lines = ""
  for id: BellowsId, bellows in layout.bellows {
    gauge = wind.gauge(id)
    lines.add("{bellows.name} {gauge.pressure} {gauge.flow}\n")
  }

  lines
}

// A line for each console, held key and stop that sound the pipe, so a silent pipe has none.
pub fn why(layout: Layout, action: Action, sessions: Sessions, pipe: Pipe) -> Text {
  var lines = "", count = 0
  for key in sessions.held_keys().keys().sorted_by(key => (key.keyboard, key.note)) {
    holders = sessions.holders_of(key)
    for reason in action.reasons(key, pipe) {
      for holder in holders {
        count += 1
        if count <= max_reasons { lines.add("{holder} {describe(layout, reason)}\n") }
      }
    }
  }

  if count > max_reasons { lines.add("more {count - max_reasons}\n") }
  lines
}

fn describe(layout: Layout, reason: Reason) -> Text {
  var words = "{layout.keyboards[reason.key.keyboard].name} {reason.key.note}"
  for coupler in reason.couplers { words.add(" {layout.knobs[coupler.knob].name}") }

  "{words} {layout.knobs[reason.stop.knob].name}"
}
