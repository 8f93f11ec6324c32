// The answers to polls, as lines of words.
import ./layout { KnobId, Layout }

pub fn parts(layout: Layout) -> Text {
  var lines = ""
  for bellows in layout.bellows { lines.add("bellows {bellows.name} {bellows.pressure}\n") }
  for rank in layout.ranks {
    lines.add("rank {rank.name} {rank.compass.low} {rank.compass.high}\n")
  }

  for keyboard in layout.keyboards {
    lines.add("keyboard {keyboard.name} {keyboard.compass.low} {keyboard.compass.high}\n")
  }

  for id: KnobId, knob in layout.knobs {
    kind = if layout.couplers.any(coupler => coupler.knob == id) { "coupler" } else { "stop" }
    lines.add("{kind} {knob.name} {layout.keyboards[knob.keyboard].name}\n")
  }

  lines
}
