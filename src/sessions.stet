// A session for each connected console. Datagrams can be lost, repeated and reordered, so a console
// numbers its requests, and they're carried out once each and in order.
import ./action { Key }
import ./layout { KeyboardId }
import ./names { Name }
import ./protocol { Refusal, Reply }

const max_consoles = 256
const max_receipts = 64  // of each kind, for each console

// A token only works from the address that it was sent to. Otherwise its owner could forge a
// victim's address, and have long replies sent there.
pub data SessionId { address: Text, token: Text }

// How a store ended, or why a request was refused. Its console may send later requests before it
// hears, so this is kept for longer than other replies are.
data Receipt { number: Int, reply: Reply }

// Newest first.
type Receipts = Frozen<List<Receipt>>

fn with_newest(receipts: Receipts, number: Int, reply: Reply) -> Receipts {
  Frozen.of([Receipt { number, reply }] + receipts.first_items(max_receipts - 1))
}

// Every console's latches are numbered in one series. A latch catches all that's down, so a key
// that one has caught was also caught by each later one on its keyboard, and by no earlier one.
type LatchNumber = Size

pub type Session {
  pub readonly name: Name,
  pub readonly expires_at: MonotonicTime,
  pub readonly last_number: Int = 0,
  pub readonly pressed: Set<Key> = Set(),
  pub readonly caught: Map<Key, LatchNumber> = Map(),  // by the first latch that caught each
  last_latch: Map<KeyboardId, LatchNumber> = Map(),
  last_reply: Frozen<Reply> = Frozen.of(:old),  // It can be long, and each change copies a session.
  stores: Receipts = Frozen.of([]),
  refusals: Receipts = Frozen.of([]),
}

fn Session.is_unused(self) -> Bool {
  @last_number == 0 and @pressed.is_empty() and @caught.is_empty() and @last_latch.is_empty()
}

// This is inline because `why` asks it of every session, for every key.
pub inline fn Session.holds(self, key: Key) -> Bool { @pressed.has(key) or @caught.has(key) }

// Each key that's down, once.
pub fn Session.held(self) -> List<Key> {
  claim every key: Key { result.has(key) == @holds(key) }

  @pressed.keys() + @caught.keys().filter(key => not @pressed.has(key))
}

pub type Sessions {
  pub readonly timeout: Duration,
  pub readonly by_id: Map<SessionId, Session> = Map(),
  latches: Size = 0,  // how many there have been
}
  // **A key is only caught while a console that latched it is there.**
  claim every _, session in @by_id {
    every key, first in session.caught { is_latched(@by_id, key.keyboard, first) }
  }

  claim every _, session in @by_id {
    every _, number in session.last_latch { number <= @latches }
  }

// One of these consoles made this latch, or a later one on that keyboard.
spec fn is_latched(by_id: Map<SessionId, Session>, keyboard: KeyboardId, first: Int) -> Bool {
  any _, session in by_id {
    session.last_latch.get(keyboard) is some(last) and first <= last
  }
}

pub spec fn Sessions.deadline(self, id: SessionId) -> MonotonicTime? { @by_id.get(id)?.expires_at }

// Every session but this one is as it was, with its keys, its deadline and its replies.
pub spec fn Sessions.differs_only_in(self, id: SessionId, before: Sessions) -> Bool {
  @timeout == before.timeout and every other: SessionId {
    other == id or identical(@by_id.get(other), before.by_id.get(other))
  }
}

// This session is as it was, or as absent, except for which of its keys are caught.
pub spec fn Sessions.has_kept(self, id: SessionId, before: Sessions) -> Bool {
  was = before.by_id.get(id) else return not @by_id.has(id)
  @by_id.get(id) is some(session) and identical(session, Session { ..was, caught: session.caught })
}

pub spec fn Sessions.is_full(self) -> Bool {
  @by_id.size >= 256 and every _, session in @by_id {
    session.last_number != 0
      or not (session.pressed.is_empty()
        and session.caught.is_empty()
        and session.last_latch.is_empty())
  }
}

pub fn Sessions.new(timeout: Duration) -> Sessions { Sessions { timeout } }

// When there's no room, this replaces the oldest console that has only said hello, since a hello's
// address may be forged.
pub fn Sessions.join(edit self, id: SessionId, name: Name, now: MonotonicTime) fails Refusal {
  require not @by_id.has(id)  // A token is never given out twice.

  claim if fails { identical(self, old self) and @is_full() }
  claim if succeeds {
    @deadline(id) == now + @timeout and @by_id[id].last_number == 0
  }

  claim every other, session in old @by_id {
    identical(@by_id.get(other), session)
      or (session.is_unused() and not @by_id.has(other) and (old @by_id).size >= 256)
  }

  claim @is_played_as(old self)

  if @by_id.size >= max_consoles {
    oldest = @by_id.entry_list()
        .filter(entry => entry.value.is_unused())
        .min_by(entry => entry.value.expires_at)
      else fail :too_many_consoles
    @by_id.swap_remove(oldest.key)
  }

  @by_id[id] = Session { name, expires_at: now + @timeout }
  prove every other, session in old @by_id {
    session.last_latch.is_empty() or identical(@by_id.get(other), session)
  }

  prove every keyboard: KeyboardId {
    every first: LatchNumber {
      if is_latched(old @by_id, keyboard, first) { is_latched(@by_id, keyboard, first) }
    }
  }
}

pub fn Sessions.leave(edit self, id: SessionId) {
  claim @has_no_new_keys(old self)
  claim every other: SessionId {
    if other == id { not @by_id.has(id) } else { @has_kept(other, old self) }
  }

  claim every latcher: SessionId {
    every holder: SessionId {
      every key: Key {
        @has_caught(latcher, holder, key)
          == ((old self).has_caught(latcher, holder, key) and latcher != id and holder != id)
      }
    }
  }

  @by_id.swap_remove(id)
  free_abandoned(edit @by_id)
}

// How a request's number compares with those that its console has already sent.
pub type Turn = next | repeat(Reply) | old | early(missing: Int) | no_session

pub fn Sessions.turn(self, id: SessionId, number: Int) -> Turn {
  claim (result is :next) == (@by_id.get(id) is some(known) and number == known.last_number + 1)

  session = @by_id.get(id) else return :no_session
  if number < session.last_number {
    receipt = session.stores.first_where(receipt => receipt.number == number)
      else session.refusals.first_where(receipt => receipt.number == number)
      else return :old
    return :repeat(receipt.reply)
  }

  if number == session.last_number { return :repeat(session.last_reply.value) }
  if number - 1 == session.last_number { :next } else { :early(session.last_number + 1) }
}

// This session has one timeout from now, and is otherwise as it was.
pub spec fn Sessions.is_renewed(self, id: SessionId, now: MonotonicTime, before: Sessions) -> Bool {
  before.by_id.get(id) is some(session)
    and identical(@by_id.get(id), Session { ..session, expires_at: now + before.timeout })
}

pub fn Sessions.renew(edit self, id: SessionId, now: MonotonicTime) {
  @by_id[id].expires_at = now + @timeout
}

pub spec fn Sessions.differs_only_in_deadlines(self, before: Sessions) -> Bool {
  every id: SessionId {
    if before.by_id.get(id) is some(was) {
      @by_id.get(id) is some(session)
        and identical(session, Session { ..was, expires_at: session.expires_at })
    } else {
      not @by_id.has(id)
    }
  }
}

pub fn Sessions.postpone(edit self, delay: Duration) {
  claim @differs_only_in_deadlines(old self) and @has_same_keys(old self)
  claim every id, was in old @by_id { @deadline(id) == was.expires_at + delay }

  for _, edit session in @by_id { session.expires_at += delay }
}

// Records that a console's next request was carried out. Only this and waiting for the disk keep a
// console alive, so one that never makes good a lost request is dropped, however much it sends.
pub fn Sessions.advance(edit self, id: SessionId, reply: Reply, now: MonotonicTime) {
  claim @is_played_as(old self) and @differs_only_in(id, old self)
  claim @by_id.get(id)?.name == (old @by_id).get(id)?.name
  claim if (old @by_id).get(id) is some(was) {
    @deadline(id) == now + @timeout and @by_id[id].last_number == was.last_number + 1
  }

  edit session = @by_id.get(id) else return  // The request was `bye`.
  session.last_number += 1
  session.last_reply = Frozen.of(copy reply)
  session.expires_at = now + @timeout
  if reply is :refused(_) {
    session.refusals = with_newest(session.refusals, session.last_number, reply)
  }
}

// Records how a store ended, as the reply to any repeat of it, unless its console has gone.
pub fn Sessions.keep_receipt(edit self, id: SessionId, number: Int, reply: Reply) {
  claim @is_played_as(old self) and @differs_only_in(id, old self)
  claim @by_id.get(id)?.name == (old @by_id).get(id)?.name
  claim @by_id.get(id)?.last_number == (old @by_id).get(id)?.last_number
  claim @deadline(id) == (old self).deadline(id)

  edit session = @by_id.get(id) else return
  if session.last_number == number { session.last_reply = Frozen.of(copy reply) }
  session.stores = with_newest(session.stores, number, reply)
}

pub fn Sessions.first_deadline(self) -> MonotonicTime? {
  claim every _, session in @by_id { result is some(first) and first <= session.expires_at }

  @by_id.map((_, session) => session.expires_at).min()
}

pub spec fn Sessions.is_alive(self, id: SessionId, now: MonotonicTime) -> Bool {
  @by_id.get(id) is some(session) and now < session.expires_at
}

// Drops the consoles whose time has run out, and returns them.
pub fn Sessions.expire(edit self, now: MonotonicTime) -> List<Session> {
  claim every id: SessionId {
    if (old self).is_alive(id, now) { @has_kept(id, old self) } else { not @by_id.has(id) }
  }

  claim every latcher: SessionId {
    every holder: SessionId {
      every key: Key {
        @has_caught(latcher, holder, key)
          == ((old self).has_caught(latcher, holder, key)
            and (old self).is_alive(latcher, now)
            and (old self).is_alive(holder, now))
      }
    }
  }

  claim @has_no_new_keys(old self)

  vanished = @by_id.values().filter(session => session.expires_at <= now)
  @by_id.retain((_, session) => now < session.expires_at)
  free_abandoned(edit @by_id)
  vanished
}

// ## Keys
// A key is held while it's pressed or caught. It's kept only in the session of the console that
// pressed it, so it can't outlast that.

pub spec fn Sessions.is_held(self, key: Key) -> Bool {
  any _, session in @by_id { session.holds(key) }
}

pub spec fn Sessions.is_held_by(self, name: Name, key: Key) -> Bool {
  any _, session in @by_id { session.name == name and session.holds(key) }
}

pub spec fn Sessions.presses(self, id: SessionId, key: Key) -> Bool {
  @by_id.get(id) is some(session) and session.pressed.has(key)
}

// A latch of `latcher`'s keeps this key of `holder`'s down.
pub spec fn Sessions.has_caught(self, latcher: SessionId, holder: SessionId, key: Key) -> Bool {
  @by_id.get(holder) is some(session)
    and session.caught.get(key) is some(first)
    and @by_id.get(latcher) is some(other)
    and other.last_latch.get(key.keyboard) is some(last)
    and first <= last
}

pub spec fn Sessions.holds(self, id: SessionId, key: Key) -> Bool {
  @by_id.get(id) is some(session) and session.holds(key)
}

// One of `these` sessions has this name and holds the key, and doesn't among the `others`.
pub spec fn is_only_in(
  these: Map<SessionId, Session>,
  others: Map<SessionId, Session>,
  name: Name,
  key: Key,
) -> Bool {
  any id, session in these {
    session.name == name
      and session.holds(key)
      and not (others.get(id) is some(other) and other.holds(key))
  }
}

// A session of this name holds the key here, and doesn't in `other`.
pub spec fn Sessions.alone_has(self, other: Sessions, name: Name, key: Key) -> Bool {
  is_only_in(@by_id, other.by_id, name, key)
}

pub spec fn Sessions.has_same_keys(self, before: Sessions) -> Bool {
  every id: SessionId {
    every key: Key { @holds(id, key) == before.holds(id, key) }
  }
}

pub spec fn Sessions.has_no_new_keys(self, before: Sessions) -> Bool {
  every id: SessionId {
    every key: Key {
      if @holds(id, key) { before.holds(id, key) }
    }
  }
}

// The same keys are down, pressed and caught, by the same consoles.
pub spec fn Sessions.is_played_as(self, before: Sessions) -> Bool {
  @has_same_keys(before) and every id: SessionId {
    every key: Key {
      @presses(id, key) == before.presses(id, key) and every latcher: SessionId {
        @has_caught(latcher, id, key) == before.has_caught(latcher, id, key)
      }
    }
  }
}

// **Nothing else keeps a key down:** it's pressed, or a console that's still there has caught it.
pub proof fn held_is_pressed_or_caught(sessions: Sessions) {
  claim every id: SessionId {
    every key: Key {
      sessions.holds(id, key)
        == (sessions.presses(id, key)
          or any latcher: SessionId { sessions.has_caught(latcher, id, key) })
    }
  }
}

pub fn Sessions.press(edit self, id: SessionId, keys: Set<Key>) {
  claim every holder: SessionId {
    every key: Key {
      @presses(holder, key) == ((old self).presses(holder, key) or (holder == id and keys.has(key)))
    }
  }

  @by_id[id].pressed.add_all(keys)
}

pub fn Sessions.release(edit self, id: SessionId, keys: Set<Key>) {
  claim every holder: SessionId {
    every key: Key {
      @presses(holder, key)
        == ((old self).presses(holder, key) and not (holder == id and keys.has(key)))
    }
  }

  @by_id[id].pressed.remove_all(keys)
}

pub fn Sessions.latch(edit self, id: SessionId, keyboard: KeyboardId) {
  claim @has_same_keys(old self)
  claim every other: SessionId { other == id or @has_kept(other, old self) }
  claim @by_id.get(id) is some(session) and identical(session, Session {
    ..(old @by_id)[id],
    caught: session.caught,
    last_latch: session.last_latch,
  })

  claim every latcher: SessionId {
    every holder: SessionId {
      every key: Key {
        @has_caught(latcher, holder, key)
          == ((old self).has_caught(latcher, holder, key)
            or (latcher == id and key.keyboard == keyboard and (old self).holds(holder, key)))
      }
    }
  }

  @latches += 1
  @by_id[id].last_latch[keyboard] = @latches
  for _, edit session in @by_id { session.catch_keys(keyboard, @latches) }
}

fn Session.catch_keys(edit self, keyboard: KeyboardId, number: LatchNumber) {
  claim identical(self, Session { ..old self, caught: @caught })
  claim every key: Key {
    @caught.get(key)
      == if key.keyboard == keyboard and @pressed.has(key) and not (old @caught).has(key) {
        number
      } else {
        (old @caught).get(key)
      }
  }

  for key in @pressed {
    if key.keyboard == keyboard and not @caught.has(key) { @caught[key] = number }
  }
}

pub fn Sessions.unlatch(edit self, keyboard: KeyboardId) {
  claim @has_no_new_keys(old self)
  claim every id: SessionId { @has_kept(id, old self) }
  claim every latcher: SessionId {
    every holder: SessionId {
      every key: Key {
        @has_caught(latcher, holder, key)
          == ((old self).has_caught(latcher, holder, key) and key.keyboard != keyboard)
      }
    }
  }

  for _, edit session in @by_id { session.caught.retain((key, _) => key.keyboard != keyboard) }
}

// Frees the keys that were caught only by consoles that have gone, which will never unlatch them.
fn free_abandoned(edit by_id: Map<SessionId, Session>) {
  claim every id: SessionId { by_id.has(id) == (old by_id).has(id) }
  claim every id, was in old by_id {
    by_id.get(id) is some(session)
      and identical(session, Session { ..was, caught: session.caught })
      and every key: Key {
        session.caught.get(key)
          == if was.caught.get(key) is some(first) and is_latched(old by_id, key.keyboard, first) {
            first
          } else {
            none
          }
      }
  }

  newest = newest_latches(by_id)
  for _, edit session in by_id {
    session.caught.retain((key, first) => newest.get(key.keyboard) is some(last) and first <= last)
  }
}

fn newest_latches(by_id: Map<SessionId, Session>) -> Map<KeyboardId, LatchNumber> {
  claim every keyboard, last in result { is_latched(by_id, keyboard, last) }
  claim every _, session in by_id {
    every keyboard, number in session.last_latch {
      result.get(keyboard) is some(last) and number <= last
    }
  }

  var newest = Map<KeyboardId, LatchNumber>()
  for _, session in by_id {
    for keyboard, number in session.last_latch {
      newest[keyboard] = max(newest.get(keyboard) else number, number)
    }
  }

  newest
}

pub fn Sessions.held_keys(self) -> Set<Key> {
  claim every key: Key { result.has(key) == @is_held(key) }

  var keys = Set<Key>()
  for _, session in @by_id {
    keys.add_all(session.pressed)
    for key, _ in session.caught { keys.add(key) }
  }

  keys
}

// Returns the names of the consoles that hold this key down.
pub fn Sessions.holders_of(self, key: Key) -> List<Name> {
  claim every name: Name { result.has(name) == @is_held_by(name, key) }

  var holders = List<Name>()
  for _, session in @by_id {
    if session.holds(key) { holders.push(session.name) }
  }

  holders.sorted()
}
