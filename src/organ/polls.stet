// Finds what a poll asks for. src/reports.stet puts it into words.
part of organ

fn Organ.report(self, poll: Poll) -> Text fails Refusal {
  claim if succeeds and poll is :why(rank, note) {
    result.is_empty() == not @is_sounding(rank, note)
  }

  match poll {
    :layout => "timeout {@sessions.timeout.ms()}\n{reports.parts(@layout.value)}"
    :drawn => reports.knobs(@layout.value, @registration.drawn)
    :pipes => reports.pipes(@layout.value, @sounding.keys())
    :wind => reports.gauges(@layout.value, @wind)
    :why(rank, note) => reports.why(@layout.value, @action(), @sessions, @pipe_named(rank, note))
    :history(after) => reports.page(@layout.value, @history.page(@entry_named(after)))
    :state => reports.state(@layout.value, @history.newest, @state())
  }
}

fn Organ.pipe_named(self, name: Name, note: Note) -> Pipe fails Refusal {
  rank = @layout.find_rank(name) else fail :no_such_rank(name)
  if not @layout.ranks[rank].compass.has(note) { fail :no_such_pipe(note) }
  Pipe { rank, note }
}

fn Organ.entry_named(self, numeral: Numeral) -> Size fails Refusal {
  if numeral.to_int() is some(number) and 0 <= number <= @history.newest { return number }
  fail :no_such_entry(numeral)
}

fn Organ.action(self) -> Action { Action(@layout.value, @registration.drawn) }

// The moves that would bring an organ at rest to how this one is.
fn Organ.state(self) -> Moves {
  // **It has just what's held, drawn and sounding.**
  claim every name: Name {
    every key: Key {
      lists(result.down, name, key) == @sessions.is_held_by(name, key)
    }
  }

  claim is_difference(result.on, @registration.drawn, Set())
  claim is_difference(result.speak, @sounding.value, Set())
  claim result.up.is_empty() and result.off.is_empty() and result.silent.is_empty()

  Moves {
    down: keys_only_in(@sessions.by_id, Map()),
    on: @registration.drawn.keys(),
    speak: @sounding.keys(),
  }
}
