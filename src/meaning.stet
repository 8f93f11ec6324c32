// What each command should do, as README.md has it. Only claims use this, so that they don't share
// a slip with the code that carries the commands out.
part of organ

// ## Which commands are valid

spec fn has_keys(layout: Layout, keyboard: Name, notes: [Note]) -> Bool {
  layout.find_keyboard(keyboard) is some(id)
    and layout.keyboards.get(Int(id)) is some(found)
    and every note in notes { found.compass.low <= note <= found.compass.high }
}

spec fn has_pipe(layout: Layout, rank: Name, note: Note) -> Bool {
  layout.find_rank(rank) is some(id)
    and layout.ranks.get(Int(id)) is some(found)
    and found.compass.low <= note <= found.compass.high
}

// Any other command is refused. `stored` is what the piston holds, if it's a recall, and `newest`
// is the number of the history's newest entry.
spec fn is_valid(layout: Layout, command: Command, stored: Combination?, newest: Int) -> Bool {
  match command {
    :change(:press(keyboard, notes) | :release(keyboard, notes)) =>
      has_keys(layout, keyboard, notes)
    :change(:latch(keyboard) | :unlatch(keyboard)) => layout.find_keyboard(keyboard) is not none
    :change(:on(names) | :off(names)) => layout.has_knobs(names)
    :recall(_) => stored is some(combination) and fits(layout, combination)
    :store(_, keyboard) => if keyboard is some(name) { layout.find_keyboard(name) is not none }
    :poll(:why(rank, note)) => has_pipe(layout, rank, note)
    :poll(:history(after)) => after.to_int() is some(number) and 0 <= number <= newest
    :ping | :change(:cancel | :bye) | :poll(:layout | :drawn | :pipes | :wind | :state) => true
  }
}

// ## What a valid command does to the keys and knobs

spec fn is_listed(layout: Layout, key: Key, keyboard: Name, notes: [Note]) -> Bool {
  layout.find_keyboard(keyboard) == key.keyboard and notes.has(key.note)
}

// Whether a console presses this key after its own valid command.
spec fn is_pressed_after(layout: Layout, command: Command, key: Key, was_pressed: Bool) -> Bool {
  match command {
    :change(:press(keyboard, notes)) => was_pressed or is_listed(layout, key, keyboard, notes)
    :change(:release(keyboard, notes)) =>
      was_pressed and not is_listed(layout, key, keyboard, notes)
    :change(:bye) => false
    :change(:latch(_) | :unlatch(_) | :on(_) | :off(_) | :cancel) => was_pressed
    :recall(_) | :store(_, _) | :poll(_) | :ping => was_pressed
  }
}

// Whether a latch of `latcher`'s keeps this key of `holder`'s down, after `sender`'s valid command.
spec fn is_caught_after(
  layout: Layout,
  command: Command,
  sender: SessionId,
  before: Sessions,
  latcher: SessionId,
  holder: SessionId,
  key: Key,
) -> Bool {
  was_caught = before.has_caught(latcher, holder, key)
  match command {
    :change(:latch(keyboard)) => was_caught
      or (latcher == sender
        and layout.find_keyboard(keyboard) == key.keyboard
        and before.holds(holder, key))
    :change(:unlatch(keyboard)) => was_caught and layout.find_keyboard(keyboard) != key.keyboard
    :change(:bye) => was_caught and latcher != sender and holder != sender
    :change(:press(_, _) | :release(_, _) | :on(_) | :off(_) | :cancel) => was_caught
    :recall(_) | :store(_, _) | :poll(_) | :ping => was_caught
  }
}

// Whether this knob is on after a valid command.
spec fn is_on_after(
  layout: Layout,
  command: Command,
  stored: Combination?,
  id: KnobId,
  knob: Knob,
  was_on: Bool,
) -> Bool {
  match command {
    :change(:on(names)) => was_on or layout.is_named(id, names)
    :change(:off(names)) => was_on and not layout.is_named(id, names)
    :change(:cancel) => false
    :recall(_) if stored is some(combination) and governs(layout, combination.keyboard, knob) =>
      combination.drawn.has(knob.name)
    :recall(_) => was_on
    :change(:press(_, _) | :release(_, _) | :latch(_) | :unlatch(_) | :bye) => was_on
    :store(_, _) | :poll(_) | :ping => was_on
  }
}

// This console's pressed keys, and everyone's caught keys, are as the command should leave them.
spec fn has_played(
  layout: Layout,
  before: Sessions,
  after: Sessions,
  id: SessionId,
  command: Command,
) -> Bool {
  opaque
  (every key: Key {
    after.presses(id, key) == is_pressed_after(layout, command, key, before.presses(id, key))
  })
    and every latcher: SessionId {
      every holder: SessionId {
        every key: Key {
          after.has_caught(latcher, holder, key)
            == is_caught_after(layout, command, id, before, latcher, holder, key)
        }
      }
    }
}

// The keys and all the knobs are as the command should leave them.
spec fn Organ.has_obeyed(
  self,
  before: Organ,
  id: SessionId,
  command: Command,
  stored: Combination?,
) -> Bool {
  layout = before.layout.value
  has_played(layout, before.sessions, @sessions, id, command)
    and every at: KnobId, knob in layout.knobs {
      @registration.drawn.has(at)
        == is_on_after(layout, command, stored, at, knob, before.registration.drawn.has(at))
    }
}

// ## What a command must leave alone

spec fn cuts_off_no_finger(before: Sessions, after: Sessions) -> Bool {
  opaque
  every id: SessionId {
    every key: Key {
      if before.presses(id, key) { after.holds(id, key) }
    }
  }
}

spec fn lifts_just_the_uncaught(
  layout: Layout,
  before: Sessions,
  after: Sessions,
  id: SessionId,
  keyboard: Name,
  notes: [Note],
) -> Bool {
  opaque
  every key: Key {
    if is_listed(layout, key, keyboard, notes) {
      after.holds(id, key) == any latcher: SessionId { before.has_caught(latcher, id, key) }
    }
  }
}

// Every other session is as it was, except that these three commands may catch or free its keys.
spec fn spares_others(before: Sessions, after: Sessions, id: SessionId, command: Command?) -> Bool {
  if command is some(:change(:latch(_) | :unlatch(_) | :bye)) {
    every other: SessionId { other == id or after.has_kept(other, before) }
  } else {
    after.differs_only_in(id, before)
  }
}

// A command leaves its session's name and numbering alone, and only `bye` ends it. Of other
// sessions' keys, only caught ones move, and only at an `unlatch` or a `bye`.
spec fn keeps_to_itself(
  before: Sessions,
  after: Sessions,
  id: SessionId,
  command: Command?,
) -> Bool {
  spares_others(before, after, id, command)
    and (if command is some(:change(:bye)) {
      not after.by_id.has(id)
    } else {
      after.by_id.get(id)?.name == before.by_id.get(id)?.name
        and after.by_id.get(id)?.last_number == before.by_id.get(id)?.last_number
    })
    and every other, session in before.by_id {
      every key: Key {
        other == id
          or after.holds(other, key) == session.holds(key)
          or (command is some(:change(:unlatch(_) | :bye)) and not session.caught.is_empty())
      }
    }
}

// ## What a command is answered

spec fn Organ.is_sounding(self, name: Name, note: Note) -> Bool {
  @layout.find_rank(name) is some(rank)
    and sounds(@layout.value, @registration, @sessions, Pipe { rank, note })
}

// A store hands over the knobs as they are, to be saved before its reply. Any other valid command
// gets `ok`, and for `why`, lines follow exactly if the pipe sounds.
spec fn Organ.is_answered(self, command: Command, answer: Answer) -> Bool {
  match answer {
    :save(save) => command is :store(piston, keyboard)
      and save.piston == piston
      and @registration.is_captured(@layout.value, keyboard, save.combination)
    :reply(reply) => command is not :store(_, _)
      and reply is :ok(lines)
      and if command is :poll(:why(rank, note)) { (lines != "") == @is_sounding(rank, note) }
  }
}

// The piston that a store hands over is being saved for that request, and the rest are as before.
spec fn Organ.has_noted_save(
  self,
  before: Organ,
  id: SessionId,
  request: Request,
  answer: Answer,
) -> Bool {
  every piston: Piston {
    if answer is :save(save) and save.piston == piston {
      before.sessions.by_id.get(id) is some(session)
        and @saving.get(piston)
          == Storer { id, number: request.number, cause: :request(session.name, request.words) }
    } else {
      @saving.get(piston) == before.saving.get(piston)
    }
  }
}

// ## What the history is told

// These are just the keys, knobs and pipes that have moved since `before`.
spec fn Organ.has_made(self, before: Organ, moves: Moves) -> Bool {
  (every name: Name {
    every key: Key {
      lists(moves.up, name, key) == before.sessions.alone_has(@sessions, name, key)
        and lists(moves.down, name, key) == @sessions.alone_has(before.sessions, name, key)
    }
  })
    and is_difference(moves.off, before.registration.drawn, @registration.drawn)
    and is_difference(moves.on, @registration.drawn, before.registration.drawn)
    and is_difference(moves.silent, before.sounding.value, @sounding.value)
    and is_difference(moves.speak, @sounding.value, before.sounding.value)
}

// The history has one more entry than `before`, which lists all that has moved since.
spec fn Organ.has_entered(self, before: Organ, cause: Cause, refusal: Refusal?) -> Bool {
  @history.all.last() is some(entry)
    and @history.all == before.history.all + [entry]
    and entry.cause == cause
    and entry.refusal == refusal
    and @has_made(before, entry.moves)
}

// Nothing has been entered, and nothing has moved.
spec fn Organ.has_no_news(self, before: Organ) -> Bool {
  identical(@history, before.history)
    and @sessions.has_same_keys(before.sessions)
    and identical(@registration, before.registration)
    and @sounding.value == before.sounding.value
}

// The rule for a request that has used up its number.
spec fn Organ.has_entered_request(
  self,
  before: Organ,
  console: Name,
  request: Request,
  answer: Answer,
) -> Bool {
  cause = Cause.request(console, request.words)
  if answer is :reply(:refused(refusal)) {
    @has_entered(before, cause, refusal)
  } else if request.command is some(:ping | :poll(_)) {
    @has_no_news(before)
  } else {
    @has_entered(before, cause, none)
  }
}
