// The lemmas about which keys a step can move, and which pipes sound when only keys have moved.
part of organ

// To find the keys that are held in `these` and not in `others`, it's enough to compare the
// sessions that have any.
proof fn movers_show_all(
  these: Sessions,
  others: Sessions,
  some_of_these: Map<SessionId, Session>,
  some_others: Map<SessionId, Session>,
) {
  require every id, session in some_of_these {
    identical(these.by_id.get(id), session) and identical(some_others.get(id), others.by_id.get(id))
  }

  require every id: SessionId {
    every key: Key {
      if these.holds(id, key) and not others.holds(id, key) { some_of_these.has(id) }
    }
  }

  claim every name: Name {
    every key: Key {
      is_only_in(some_of_these, some_others, name, key) == these.alone_has(others, name, key)
    }
  }
}

proof fn same_keys_same_play(
  layout: Layout,
  start: Sessions,
  before: Sessions,
  after: Sessions,
  id: SessionId,
  command: Command?,
) {
  require after.is_played_as(before)

  claim if command is some(given) and has_played(layout, start, before, id, given) {
    has_played(layout, start, after, id, given)
  }
}

proof fn playing_does_no_harm(
  layout: Layout,
  before: Sessions,
  after: Sessions,
  id: SessionId,
  command: Command?,
) {
  require spares_others(before, after, id, command)

  claim if after.is_played_as(before) { cuts_off_no_finger(before, after) }
  claim if command is some(given)
      and given is :change(:unlatch(_))
      and has_played(layout, before, after, id, given) {
    cuts_off_no_finger(before, after)
  }

  claim if command is some(given)
      and given is :change(:release(keyboard, notes))
      and has_played(layout, before, after, id, given) {
    lifts_just_the_uncaught(layout, before, after, id, keyboard, notes)
  }

  held_is_pressed_or_caught(after)
}

proof fn same_keys_same_moves(start: Sessions, before: Sessions, after: Sessions) {
  require after.has_same_keys(before)
  require every id: SessionId { after.by_id.get(id)?.name == before.by_id.get(id)?.name }

  claim every name: Name {
    every key: Key {
      start.alone_has(after, name, key) == start.alone_has(before, name, key)
        and after.alone_has(start, name, key) == before.alone_has(start, name, key)
    }
  }
}

proof fn same_keys_same_pipes(
  pipes: Set<Pipe>,
  layout: Layout,
  registration: Registration,
  before: Sessions,
  after: Sessions,
) {
  require is_in_step(pipes, layout, registration, before), after.has_same_keys(before)

  claim is_in_step(pipes, layout, registration, after)

  prove every key: Key { after.is_held(key) == before.is_held(key) }
}

proof fn fewer_keys_fewer_pipes(
  sounded: Set<Pipe>,
  sounding: Set<Pipe>,
  layout: Layout,
  registration: Registration,
  before: Sessions,
  after: Sessions,
) {
  require is_in_step(sounded, layout, registration, before)
  require is_in_step(sounding, layout, registration, after)
  require after.has_no_new_keys(before)

  claim sounded.has_all(sounding)
  claim if after.has_same_keys(before) { sounding == sounded }

  prove every key: Key {
    if after.is_held(key) { before.is_held(key) }
  }

  if after.has_same_keys(before) {
    same_keys_same_pipes(sounded, layout, registration, before, after)
  }
}
