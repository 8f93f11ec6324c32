// The JSON file in which a builder describes an organ. Its parts refer to one another by name.
import json { Json }
import ./layout {
  Bellows, Compass, Coupler, Keyboard, KeyboardId, Knob, KnobId, Layout, Liters, Milliliters, Note,
  Pascals, Rank, Shift, Stop,
}
import ./names { Name }

data BellowsEntry { name: Name, pressure: Pascals, volume: Liters, blower: Liters }
data RankEntry { name: Name, bellows: Name, low: Note, high: Note, flow: Milliliters }
data KeyboardEntry { name: Name, low: Note, high: Note }
data StopRank { rank: Name, shift: Shift = 0 }
data StopEntry { name: Name, keyboard: Name, ranks: List<StopRank> }
data CouplerEntry { name: Name, keyboard: Name, plays: Name, shift: Shift = 0 }

pub type OrganFile {
  bellows: List<BellowsEntry>,
  ranks: List<RankEntry>,
  keyboards: List<KeyboardEntry>,
  stops: List<StopEntry>,
  couplers: List<CouplerEntry> = [],
}

pub OrganFile is Json

pub type Mistake =
  | repeated(name: Name)
  | unknown(kind: Text, name: Name)
  | backward(name: Name)
  | too_small(name: Name)

Mistake is Shown {
  fn text(self) -> LogLine {
    match self {
      :repeated(name) => "the name {name} is used twice"
      :unknown(kind, name) => "there's no {kind} named {name}"
      :backward(name) => "the low note of {name} is above its high note"
      :too_small(name) => "the bellows {name} holds less than its blower gives in 10 ms"
    }
  }
}

pub fn OrganFile.layout(self) -> Layout fails Mistake {
  claim if succeeds { result.is_consistent() }

  var built = Layout {}
  for BellowsEntry { name, pressure, volume, blower } in @bellows {
    if built.find_bellows(name) is not none { fail :repeated(name) }

    // The wind's steps of a millisecond are too coarse for the valve of one so small.
    if volume * 100 < blower { fail :too_small(name) }
    built.bellows.push(Bellows { name, pressure, volume, blower })
  }

  for RankEntry { name, bellows: source, low, high, flow } in @ranks {
    if built.find_rank(name) is not none { fail :repeated(name) }
    bellows = built.find_bellows(source) else fail :unknown("bellows", source)
    built.ranks.push(Rank { name, bellows, compass: compass(name, low, high), flow })
  }

  for KeyboardEntry { name, low, high } in @keyboards {
    if built.find_keyboard(name) is not none { fail :repeated(name) }
    built.keyboards.push(Keyboard { name, compass: compass(name, low, high) })
  }

  for stop in @stops { add_stop(edit built, stop) }
  for coupler in @couplers { add_coupler(edit built, coupler) }

  built
}

fn compass(name: Name, low: Note, high: Note) -> Compass fails Mistake {
  if low > high { fail :backward(name) }
  Compass { low, high }
}

fn keyboard_named(built: Layout, name: Name) -> KeyboardId fails Mistake {
  built.find_keyboard(name) else fail :unknown("keyboard", name)
}

fn add_knob(edit built: Layout, name: Name, keyboard: KeyboardId) -> KnobId fails Mistake {
  if built.find_knob(name) is not none { fail :repeated(name) }
  built.knobs.push(Knob { name, keyboard })
  KnobId.at(built.knobs, built.knobs.size - 1)
}

fn add_stop(edit built: Layout, entry: StopEntry) fails Mistake {
  claim if (old built).is_consistent() { built.is_consistent() }

  keyboard = keyboard_named(built, entry.keyboard)
  knob = add_knob(edit built, entry.name, keyboard)
  for StopRank { rank: name, shift } in entry.ranks {
    rank = built.find_rank(name) else fail :unknown("rank", name)
    built.stops.push(Stop { knob, keyboard, rank, shift, compass: built.ranks[rank].compass })
  }
}

fn add_coupler(edit built: Layout, entry: CouplerEntry) fails Mistake {
  claim if (old built).is_consistent() { built.is_consistent() }

  from = keyboard_named(built, entry.keyboard)
  to = keyboard_named(built, entry.plays)
  knob = add_knob(edit built, entry.name, from)
  built.couplers.push(Coupler {
    knob,
    from,
    to,
    shift: entry.shift,
    compass: built.keyboards[to].compass,
  })
}
