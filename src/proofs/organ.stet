// The lemmas about which keys a step can move, and which pipes sound when only keys have moved.
part of organ

proof fn same_keys_same_pipes(organ: Organ, after: Sessions) {
  require after.has_same_keys(organ.sessions)

  claim is_in_step(organ.sounding.value, organ.layout.value, organ.registration, after)

  prove every key: Key { after.is_held(key) == organ.sessions.is_held(key) }
}

// To find the keys that are held in `these` and not in `others`, it's enough to compare the
// sessions that have any.
proof fn movers_show_all(
  these: Sessions,
  others: Sessions,
  some_of_these: Map<SessionId, Session>,
  some_others: Map<SessionId, Session>,
) {
  require every id, session in some_of_these {
    identical(these.by_id.get(id), session) and identical(some_others.get(id), others.by_id.get(id))
  }

  require every id: SessionId {
    every key: Key {
      if these.holds(id, key) and not others.holds(id, key) { some_of_these.has(id) }
    }
  }

  claim every name: Name {
    every key: Key {
      is_only_in(some_of_these, some_others, name, key) == these.alone_has(others, name, key)
    }
  }
}

// ## Dropping consoles

// No key goes down and no pipe speaks, so the entry needs only `up` and the pipes that fell silent.
// If `up` is empty, nothing has moved.
proof fn expiry_only_lifts(
  before: Organ,
  after: Organ,
  movers: Map<SessionId, Session>,
  up: [ConsoleKeys],
) {
  require identical(after.layout, before.layout), identical(after.registration, before.registration)
  require after.sessions.has_no_new_keys(before.sessions)
  require every id, session in movers { identical(before.sessions.by_id.get(id), session) }
  require every id: SessionId {
    every key: Key {
      if before.sessions.holds(id, key) and not after.sessions.holds(id, key) { movers.has(id) }
    }
  }

  require every each in up { not each.keys.is_empty() }
  require every name: Name {
    every key: Key {
      lists(up, name, key) == is_only_in(movers, after.sessions.by_id, name, key)
    }
  }

  claim every name: Name {
    every key: Key {
      lists(up, name, key) == before.sessions.alone_has(after.sessions, name, key)
        and not after.sessions.alone_has(before.sessions, name, key)
    }
  }

  claim up.is_empty() == after.sessions.has_same_keys(before.sessions)
  claim before.sounding.has_all(after.sounding.value)
  claim if up.is_empty() { after.sounding.value == before.sounding.value }

  fewer_keys_fewer_pipes(before, after)
  movers_show_all(before.sessions, after.sessions, movers, after.sessions.by_id)
  prove if not up.is_empty() { not after.sessions.has_same_keys(before.sessions) } by {
    prove lists(up, up[0].console, up[0].keys[0])
  }

  prove every id, session in before.sessions.by_id {
    every key: Key {
      if session.holds(key) and not after.sessions.holds(id, key) { lists(up, session.name, key) }
    }
  }
}

proof fn fewer_keys_fewer_pipes(before: Organ, after: Organ) {
  require identical(after.layout, before.layout), identical(after.registration, before.registration)
  require after.sessions.has_no_new_keys(before.sessions)

  claim before.sounding.has_all(after.sounding.value)
  claim if after.sessions.has_same_keys(before.sessions) {
    after.sounding.value == before.sounding.value
  }

  prove every key: Key {
    if after.sessions.is_held(key) { before.sessions.is_held(key) }
  }

  if after.sessions.has_same_keys(before.sessions) { same_keys_same_pipes(before, after.sessions) }
}

// ## Numbering a request

// The command took the sessions from `start` to those of `played`, and then its number and reply
// were recorded. All that held of the command still holds `after` that.
proof fn numbering_undoes_nothing(
  start: Sessions,
  played: Organ,
  after: Sessions,
  id: SessionId,
  command: Command?,
) {
  require spares_others(start, played.sessions, id, command)
  require after.is_played_as(played.sessions), after.differs_only_in(id, played.sessions)
  require after.by_id.get(id)?.name == played.sessions.by_id.get(id)?.name

  spec layout = played.layout.value
  claim is_in_step(played.sounding.value, layout, played.registration, after)
  claim spares_others(start, after, id, command)
  claim if command is some(given) and has_played(layout, start, played.sessions, id, given) {
    has_played(layout, start, after, id, given)
  }

  claim every name: Name {
    every key: Key {
      start.alone_has(after, name, key) == start.alone_has(played.sessions, name, key)
        and after.alone_has(start, name, key) == played.sessions.alone_has(start, name, key)
    }
  }

  prove every other: SessionId {
    after.by_id.get(other)?.name == played.sessions.by_id.get(other)?.name
  }

  same_keys_same_pipes(played, after)
}

proof fn playing_does_no_harm(
  layout: Layout,
  before: Sessions,
  after: Sessions,
  id: SessionId,
  command: Command?,
) {
  require spares_others(before, after, id, command)

  claim if after.is_played_as(before) { cuts_off_no_finger(before, after) }
  claim if command is some(given)
      and given is :change(:unlatch(_))
      and has_played(layout, before, after, id, given) {
    cuts_off_no_finger(before, after)
  }

  claim if command is some(given)
      and given is :change(:release(keyboard, notes))
      and has_played(layout, before, after, id, given) {
    lifts_just_the_uncaught(layout, before, after, id, keyboard, notes)
  }

  held_is_pressed_or_caught(after)
}
