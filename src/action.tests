import ./village

// Returns the pipes that one key sounds in the sample organ.
fn play(knobs: Str, keyboard: Str, note: Note) -> List<Text> {
  organ = village.build()
  drawn = Set.of(knobs.words().map(name => organ.find_knob(name) else panic("no knob {name}")))
  key = Key { keyboard: organ.find_keyboard(keyboard) else panic("no keyboard"), note }
  pipes = Action(organ, drawn).sounding([key])
  pipes.map(pipe => "{organ.ranks[pipe.rank].name} {pipe.note}").sorted()
}

test "a key sounds its own keyboard's stops, each at its pitch" {
  expect play("", "great", 60).is_empty()
  expect play("principal-8 octave-4 gamba-8", "great", 60) == ["principal 60", "principal 72"]
  expect play("mixture", "great", 60) == ["fifteenth 84", "quint 79"]
}

test "a note past the end of a rank or a keyboard is silent" {
  expect play("celeste-8", "swell", 47).is_empty()
  expect play("celeste-8", "swell", 48) == ["celeste 48"]
  expect play("gamba-8 swell-octave", "swell", 84) == ["gamba 84", "gamba 96"]
  expect play("gamba-8 swell-octave", "swell", 85) == ["gamba 85"]
}

test "couplers act one way, and through one another" {
  expect play("principal-8 gamba-8 swell-to-great", "swell", 60) == ["gamba 60"]
  expect play("gamba-8 great-to-pedal swell-to-great swell-octave", "pedal", 36)
    == ["gamba 36", "gamba 48"]
}

test "a ring of couplers transposes a note once" {
  ring = "swell-to-great great-to-swell swell-octave swell-suboctave"
  expect play("principal-8 {ring}", each("great", "swell"), 60)
    == ["principal 48", "principal 60", "principal 72"]
}
