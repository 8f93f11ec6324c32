// The whole instrument, and the rules that always hold of it. The parts in src/organ/ change it,
// each for one job. Nothing in this module waits, or uses a port.
part organ/time, organ/requests, organ/saves, organ/commands, organ/polls, organ/entries
part meaning, proofs/organ

import shared_state { Visitor }
import ./action { Action, Key, Pipe, Reason, drawn_action, reaches }
import ./history {
  Cause, ConsoleKeys, Entry, History, Moves, Snapshot, is_difference, keys_only_in, lists, only_in,
}
import ./layout { BellowsId, KeyboardId, Knob, KnobId, Layout, Note }
import ./names { Name }
import ./protocol { Change, Command, Numeral, Piston, Poll, Refusal, Reply, Request }
import ./registration { Combination, Registration, fits, governs }
import ./reports
import ./sessions { Session, SessionId, Sessions, held_is_pressed_or_caught, is_only_in }
import ./wind { Wind }

pub type Organ {
  layout: Frozen<Layout>,
  sessions: Sessions,
  registration: Registration = Registration(),
  sounding: Frozen<Set<Pipe>> = Frozen.of(Set()),  // so that a change can tell which pipes it moved
  wind: Wind,
  saving: Map<Piston, Storer> = Map(),
  started: MonotonicTime,
  history: History = History(),
}
  // **A pipe sounds exactly while a held key reaches it,** after every hello, request and expiry.
  claim is_in_step(@sounding.value, @layout.value, @registration, @sessions)

  // **Each bellows' demand is the sum over those pipes, each counted once.**
  claim @wind.is_for(@layout.value) and @wind.feeds(@layout.value, @sounding.keys())
  claim every method { identical(@layout, old @layout) }
  claim every method { @sessions.timeout == (old @sessions).timeout }

// A held key reaches this pipe, through the couplers and stops that are on.
spec fn sounds(layout: Layout, registration: Registration, sessions: Sessions, pipe: Pipe) -> Bool {
  any reason: Reason {
    sessions.is_held(reason.key) and reaches(drawn_action(layout, registration.drawn), reason, pipe)
  }
}

spec fn is_in_step(
  pipes: Set<Pipe>,
  layout: Layout,
  registration: Registration,
  sessions: Sessions,
) -> Bool {
  every pipe: Pipe {
    pipes.has(pipe) == sounds(layout, registration, sessions, pipe)
  }
}

pub fn Organ.new(take layout: Layout, timeout: Duration, now: MonotonicTime) -> Organ {
  wind = Wind(layout, now)
  Organ { layout: Frozen.of(layout), sessions: Sessions(timeout), wind, started: now }
}

pub fn Organ.visit_tables(edit self, edit visitor: Visitor) {
  claim identical(self, Organ { ..old self, history: @history })
    and @history.all == old @history.all

  @history.visit_tables(edit visitor)
}

// Works out the sounding pipes afresh from the keys and knobs, so that none can be left on, and has
// the wind feed them. This takes an Organ's fields, since they aren't a valid Organ meanwhile.
fn supply_wind(
  edit wind: Wind,
  layout: Layout,
  registration: Registration,
  sessions: Sessions,
) -> Frozen<Set<Pipe>> {
  claim is_in_step(result.value, layout, registration, sessions)
  claim wind.feeds(layout, result.keys()) and wind.has_same_air(old wind)

  sounding = Action(layout, registration.drawn).sounding(sessions.held_keys().keys())
  wind.supply(layout, sounding)
  Frozen.of(sounding)
}
