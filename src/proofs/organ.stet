// The lemmas about which pipes sound when only keys have moved.
part of organ

proof fn same_keys_same_pipes(
  pipes: Set<Pipe>,
  layout: Layout,
  registration: Registration,
  before: Sessions,
  after: Sessions,
) {
  require is_in_step(pipes, layout, registration, before), after.has_same_keys(before)

  claim is_in_step(pipes, layout, registration, after)

  prove every key: Key { after.is_held(key) == before.is_held(key) }
}

proof fn fewer_keys_fewer_pipes(
  sounded: Set<Pipe>,
  sounding: Set<Pipe>,
  layout: Layout,
  registration: Registration,
  before: Sessions,
  after: Sessions,
) {
  require is_in_step(sounded, layout, registration, before)
  require is_in_step(sounding, layout, registration, after)
  require every id: SessionId {
    every key: Key {
      if after.holds(id, key) { before.holds(id, key) }
    }
  }

  claim sounded.has_all(sounding)
  claim if after.has_same_keys(before) { sounding == sounded }

  prove every key: Key {
    if after.is_held(key) { before.is_held(key) }
  }

  if after.has_same_keys(before) {
    same_keys_same_pipes(sounded, layout, registration, before, after)
  }
}
