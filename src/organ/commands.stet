// Carries out a command, or refuses it. src/meaning.stet says what each one should do.
part of organ

// A command that's refused changes nothing.
fn Organ.run(edit self, id: SessionId, command: Command?, stored: Combination?) -> Answer
    fails Refusal {
  claim succeeds
    == (command is some(given) and is_valid(@layout.value, given, stored, @history.newest))
  claim if fails { identical(self, old self) }
  claim if succeeds and command is some(given) {
    (old self).is_answered(given, result) and @has_obeyed(old self, id, given, stored)
  }

  claim if succeeds { keeps_to_itself(old @sessions, @sessions, id, command) }

  match (command else fail :bad_command) {
    :ping => {}
    :poll(poll) => return :reply(:ok(@report(poll)))
    :change(change) => @apply(id, change)
    :recall(_) => {
      @registration.recall(@layout.value, stored else fail :empty_piston)
      @sounding = supply_wind(edit @wind, @layout.value, @registration, @sessions)
    }
    :store(piston, keyboard) =>
      return :save(Save { piston, combination: @registration.capture(@layout.value, keyboard) })
  }

  :reply(:ok(""))
}

fn Organ.apply(edit self, id: SessionId, change: Change) fails Refusal {
  claim succeeds == is_valid(@layout.value, :change(change), none, @history.newest)
  claim if fails { identical(self, old self) }
  claim if succeeds { @has_obeyed(old self, id, :change(change), none) }
  claim if succeeds {
    keeps_to_itself(old @sessions, @sessions, id, :change(change))
  }

  match change {
    :press(keyboard, notes) => @sessions.press(id, @keys_named(keyboard, notes))
    :release(keyboard, notes) => @sessions.release(id, @keys_named(keyboard, notes))
    :latch(keyboard) => @sessions.latch(id, @keyboard_named(keyboard))
    :unlatch(keyboard) => @sessions.unlatch(@keyboard_named(keyboard))
    :on(knobs) => @registration.draw(@layout.value, knobs)
    :off(knobs) => @registration.retire(@layout.value, knobs)
    :cancel => @registration.cancel()
    :bye => @sessions.leave(id)
  }

  @sounding = supply_wind(edit @wind, @layout.value, @registration, @sessions)
}

fn Organ.keyboard_named(self, name: Name) -> KeyboardId fails Refusal {
  @layout.find_keyboard(name) else fail :no_such_keyboard(name)
}

fn Organ.keys_named(self, name: Name, notes: [Note]) -> Set<Key> fails Refusal {
  claim succeeds == has_keys(@layout.value, name, notes)
  claim if succeeds {
    every key: Key {
      result.has(key) == is_listed(@layout.value, key, name, notes)
    }
  }

  keyboard = @keyboard_named(name)
  compass = @layout.keyboards[keyboard].compass
  if notes.first_where(note => not compass.has(note)) is some(note) { fail :no_such_key(note) }
  Set.of(notes.map(note => Key { keyboard, note }))
}
