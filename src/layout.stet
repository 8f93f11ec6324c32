// How the organ is built. This never changes while it runs.
import ./names { Name }

pub type Note = Int where 0 <= it <= 127      // A MIDI note number, so middle C is 60.
pub type Shift = Int where -127 <= it <= 127  // in semitones

// These ranges are far beyond any real organ, and keep the wind's arithmetic within an Int.
pub type Pascals = Int where 1 <= it <= 1_000_000
pub type Liters = Int where 1 <= it <= 1_000_000
pub type Milliliters = Int where 1 <= it <= 1_000_000

pub type BellowsId = index of Layout.bellows
pub type RankId = index of Layout.ranks
pub type KeyboardId = index of Layout.keyboards
pub type KnobId = index of Layout.knobs

// The notes that a keyboard has keys for, or a rank has pipes for.
pub data Compass { low: Note, high: Note }

pub fn Compass.has(self, note: Int) -> Bool { @low <= note <= @high }

// Returns none if the shifted note is off either end.
pub fn Compass.shifted(self, note: Note, shift: Shift) -> Note? {
  if @has(note + shift) { note + shift } else { none }
}

pub data Bellows {
  name: Name,
  pressure: Pascals,  // when it's full
  volume: Liters,
  blower: Liters,  // the most that comes in each second
}

// `flow` is what the lowest pipe draws each second, at full pressure.
pub data Rank { name: Name, bellows: BellowsId, compass: Compass, flow: Milliliters }
pub data Keyboard { name: Name, compass: Compass }

// What the organist turns on and off, which is a stop or a coupler.
pub data Knob { name: Name, keyboard: KeyboardId }

// Makes the keys of `from` play those of `to`, which has this compass.
pub data Coupler { knob: KnobId, from: KeyboardId, to: KeyboardId, shift: Shift, compass: Compass }

// Makes a keyboard play a rank, which has this compass. A mixture's knob has several of these.
pub data Stop { knob: KnobId, keyboard: KeyboardId, rank: RankId, shift: Shift, compass: Compass }

pub data Layout {
  bellows: List<Bellows> = [],
  ranks: List<Rank> = [],
  keyboards: List<Keyboard> = [],
  knobs: List<Knob> = [],
  stops: List<Stop> = [],
  couplers: List<Coupler> = [],
}

// A name means one part, and each part agrees with those that it refers to. The claims about the
// action go by the compasses that stops and couplers hold, so those have to be true copies.
pub spec fn Layout.is_consistent(self) -> Bool {
  @bellows.all_distinct(bellows => bellows.name)
    and @ranks.all_distinct(rank => rank.name)
    and @keyboards.all_distinct(keyboard => keyboard.name)
    and @knobs.all_distinct(knob => knob.name)
    and (every rank in @ranks { Int(rank.bellows) < @bellows.size })
    and (every stop in @stops {
      @knobs.get(Int(stop.knob))?.keyboard == stop.keyboard
        and @ranks.get(Int(stop.rank))?.compass == stop.compass
    })
    and every coupler in @couplers {
      @knobs.get(Int(coupler.knob))?.keyboard == coupler.from
        and @keyboards.get(Int(coupler.to))?.compass == coupler.compass
    }
}

// Each of these finds a part that has this name, unless there's none.
pub fn Layout.find_bellows(self, name: Str) -> BellowsId? {
  claim if result is some(id) { @bellows[id].name == name }
  claim (result is none) == every bellows in @bellows { bellows.name != name }

  BellowsId.at(@bellows, try @bellows.find_where(bellows => bellows.name == name))
}

pub fn Layout.find_rank(self, name: Str) -> RankId? {
  claim if result is some(id) { @ranks[id].name == name }
  claim (result is none) == every rank in @ranks { rank.name != name }

  RankId.at(@ranks, try @ranks.find_where(rank => rank.name == name))
}

pub fn Layout.find_keyboard(self, name: Str) -> KeyboardId? {
  claim if result is some(id) { @keyboards[id].name == name }
  claim (result is none) == every keyboard in @keyboards { keyboard.name != name }

  KeyboardId.at(@keyboards, try @keyboards.find_where(keyboard => keyboard.name == name))
}

pub fn Layout.find_knob(self, name: Str) -> KnobId? {
  claim if result is some(id) { @knobs[id].name == name }
  claim (result is none) == every knob in @knobs { knob.name != name }

  KnobId.at(@knobs, try @knobs.find_where(knob => knob.name == name))
}

pub spec fn Layout.has_knobs(self, names: [Name]) -> Bool {
  every name in names {
    any knob in @knobs { knob.name == name }
  }
}

pub spec fn Layout.is_named(self, knob: KnobId, names: [Name]) -> Bool {
  any name in names { @find_knob(name) == knob }
}
