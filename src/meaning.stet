// What each command means, as README.md has it. Only claims use this, so that they don't share a
// slip with the code in src/organ.stet.
import ./action { Key }
import ./layout { Knob, KnobId, Layout, Note }
import ./names { Name }
import ./protocol { Command }
import ./registration { Combination, fits, governs }
import ./sessions { SessionId, Sessions }

pub spec fn has_keys(layout: Layout, keyboard: Name, notes: [Note]) -> Bool {
  layout.find_keyboard(keyboard) is some(id)
    and layout.keyboards.get(Int(id)) is some(found)
    and every note in notes { found.compass.low <= note <= found.compass.high }
}

pub spec fn has_pipe(layout: Layout, rank: Name, note: Note) -> Bool {
  layout.find_rank(rank) is some(id)
    and layout.ranks.get(Int(id)) is some(found)
    and found.compass.low <= note <= found.compass.high
}

// Any other command is refused. `stored` is what the piston holds, if it's a recall, and `newest`
// is the number of the history's newest entry.
pub spec fn is_valid(layout: Layout, command: Command, stored: Combination?, newest: Int) -> Bool {
  match command {
    :change(:press(keyboard, notes) | :release(keyboard, notes)) =>
      has_keys(layout, keyboard, notes)
    :change(:latch(keyboard) | :unlatch(keyboard)) => layout.find_keyboard(keyboard) is not none
    :change(:on(names) | :off(names)) => layout.has_knobs(names)
    :recall(_) => stored is some(combination) and fits(layout, combination)
    :store(_, keyboard) => if keyboard is some(name) { layout.find_keyboard(name) is not none }
    :poll(:why(rank, note)) => has_pipe(layout, rank, note)
    :poll(:history(after)) => after.to_int() is some(number) and 0 <= number <= newest
    :ping | :change(:cancel | :bye) | :poll(:layout | :drawn | :pipes | :wind | :state) => true
  }
}

pub spec fn is_listed(layout: Layout, key: Key, keyboard: Name, notes: [Note]) -> Bool {
  layout.find_keyboard(keyboard) == key.keyboard and notes.has(key.note)
}

// Whether a console presses this key after its own valid command.
pub spec fn is_pressed_after(
  layout: Layout,
  command: Command,
  key: Key,
  was_pressed: Bool,
) -> Bool {
  match command {
    :change(:press(keyboard, notes)) => was_pressed or is_listed(layout, key, keyboard, notes)
    :change(:release(keyboard, notes)) =>
      was_pressed and not is_listed(layout, key, keyboard, notes)
    :change(:bye) => false
    :change(:latch(_) | :unlatch(_) | :on(_) | :off(_) | :cancel) => was_pressed
    :recall(_) | :store(_, _) | :poll(_) | :ping => was_pressed
  }
}

// Whether a latch of `latcher`'s keeps this key of `holder`'s down, after `sender`'s valid command.
pub spec fn is_caught_after(
  layout: Layout,
  command: Command,
  sender: SessionId,
  before: Sessions,
  latcher: SessionId,
  holder: SessionId,
  key: Key,
) -> Bool {
  was_caught = before.has_caught(latcher, holder, key)
  match command {
    :change(:latch(keyboard)) => was_caught
      or (latcher == sender
        and layout.find_keyboard(keyboard) == key.keyboard
        and before.holds(holder, key))
    :change(:unlatch(keyboard)) => was_caught and layout.find_keyboard(keyboard) != key.keyboard
    :change(:bye) => was_caught and latcher != sender and holder != sender
    :change(:press(_, _) | :release(_, _) | :on(_) | :off(_) | :cancel) => was_caught
    :recall(_) | :store(_, _) | :poll(_) | :ping => was_caught
  }
}

// Whether this knob is on after a valid command.
pub spec fn is_on_after(
  layout: Layout,
  command: Command,
  stored: Combination?,
  id: KnobId,
  knob: Knob,
  was_on: Bool,
) -> Bool {
  match command {
    :change(:on(names)) => was_on or layout.is_named(id, names)
    :change(:off(names)) => was_on and not layout.is_named(id, names)
    :change(:cancel) => false
    :recall(_) if stored is some(combination) and governs(layout, combination.keyboard, knob) =>
      combination.drawn.has(knob.name)
    :recall(_) => was_on
    :change(:press(_, _) | :release(_, _) | :latch(_) | :unlatch(_) | :bye) => was_on
    :store(_, _) | :poll(_) | :ping => was_on
  }
}
