// A session for each connected console. Datagrams can be lost, repeated and reordered, so a console
// numbers its requests, and they're carried out once each and in order.
import ./action { Key }
import ./layout { KeyboardId }
import ./names { Name }
import ./protocol { Refusal }

const max_consoles = 256
const max_receipts = 64  // of each kind, for each console

// A token only works from the address that it was sent to. Otherwise its owner could forge a
// victim's address, and have long replies sent there.
pub data SessionId { address: Text, token: Text }

// How a store ended, or why a request was refused. Its console may send later requests before it
// hears, so this is kept for longer than other replies are.
data Receipt { number: Int, reply: Text }

// Newest first.
type Receipts = Frozen<List<Receipt>>

fn with_newest(receipts: Receipts, number: Int, reply: Str) -> Receipts {
  Frozen.of([Receipt { number, reply }] + receipts.first_items(max_receipts - 1))
}

// Every console's latches are numbered in one series. A latch catches all that's down, so a key
// that one has caught was also caught by each later one on its keyboard, and by no earlier one.
type LatchNumber = Size

pub type Session {
  pub readonly name: Name,
  pub readonly expires_at: MonotonicTime,
  pub readonly last_number: Int = 0,
  pub readonly pressed: Set<Key> = Set(),
  pub readonly caught: Map<Key, LatchNumber> = Map(),  // by the first latch that caught each
  last_latch: Map<KeyboardId, LatchNumber> = Map(),
  last_reply: Frozen<Text> = Frozen.of(""),  // It can be long, and each change copies the session.
  stores: Receipts = Frozen.of([]),
  refusals: Receipts = Frozen.of([]),
}

fn Session.is_unused(self) -> Bool {
  @last_number == 0 and @pressed.is_empty() and @caught.is_empty() and @last_latch.is_empty()
}

// This is inline because `why` asks it of every session, for every key.
pub inline fn Session.holds(self, key: Key) -> Bool { @pressed.has(key) or @caught.has(key) }

// Each key that's down, once.
pub fn Session.held(self) -> List<Key> {
  @pressed.keys() + @caught.keys().filter(key => not @pressed.has(key))
}

pub type Sessions {
  pub readonly timeout: Duration,
  pub readonly by_id: Map<SessionId, Session> = Map(),
  latches: Size = 0,  // how many there have been
}

pub spec fn Sessions.deadline(self, id: SessionId) -> MonotonicTime? { @by_id.get(id)?.expires_at }

// Every session but this one is as it was, with its keys, its deadline and its replies.
pub spec fn Sessions.differs_only_in(self, id: SessionId, before: Sessions) -> Bool {
  @timeout == before.timeout and every other: SessionId {
    other == id or identical(@by_id.get(other), before.by_id.get(other))
  }
}

pub spec fn Sessions.is_full(self) -> Bool {
  @by_id.size >= 256 and every _, session in @by_id {
    session.last_number != 0 or any key: Key { session.holds(key) }
  }
}

pub fn Sessions.new(timeout: Duration) -> Sessions { Sessions { timeout } }

// When there's no room, this replaces the oldest console that has only said hello, since a hello's
// address may be forged.
pub fn Sessions.join(edit self, id: SessionId, name: Name, now: MonotonicTime) fails Refusal {
  require not @by_id.has(id)  // A token is never given out twice.

  claim if fails { identical(self, old self) and @is_full() }
  claim if succeeds {
    @deadline(id) == now + @timeout and @by_id[id].last_number == 0
  }

  claim every other, session in old @by_id {
    identical(@by_id.get(other), session)
      or (session.is_unused() and not @by_id.has(other) and (old @by_id).size >= 256)
  }

  claim @has_same_keys(old self)

  if @by_id.size >= max_consoles {
    oldest = @by_id.entry_list()
        .filter(entry => entry.value.is_unused())
        .min_by(entry => entry.value.expires_at)
      else fail :too_many_consoles
    @by_id.swap_remove(oldest.key)
  }

  @by_id[id] = Session { name, expires_at: now + @timeout }
}

pub fn Sessions.leave(edit self, id: SessionId) {
  @by_id.swap_remove(id)
  free_abandoned(edit @by_id)
}

// How a request's number compares with those that its console has already sent.
pub type Turn = next | repeat(reply: Text) | old | early(missing: Int) | no_session

pub fn Sessions.turn(self, id: SessionId, number: Int) -> Turn {
  claim (result is :next) == (@by_id.get(id) is some(known) and number == known.last_number + 1)

  session = @by_id.get(id) else return :no_session
  if number < session.last_number {
    receipt = session.stores.first_where(receipt => receipt.number == number)
      else session.refusals.first_where(receipt => receipt.number == number)
      else return :old
    return :repeat(receipt.reply)
  }

  if number == session.last_number { return :repeat(session.last_reply.value) }
  if number - 1 == session.last_number { :next } else { :early(session.last_number + 1) }
}

// This session has one timeout from now, and is otherwise as it was.
pub spec fn Sessions.is_renewed(self, id: SessionId, now: MonotonicTime, before: Sessions) -> Bool {
  before.by_id.get(id) is some(session)
    and identical(@by_id.get(id), Session { ..session, expires_at: now + before.timeout })
}

pub fn Sessions.renew(edit self, id: SessionId, now: MonotonicTime) {
  @by_id[id].expires_at = now + @timeout
}

// Records that a console's next request was carried out. Only this and waiting for the disk keep a
// console alive, so one that never makes good a lost request is dropped, however much it sends.
pub fn Sessions.advance(edit self, id: SessionId, reply: Str, now: MonotonicTime) {
  edit session = @by_id.get(id) else return  // The request was `bye`.
  session.last_number += 1
  session.last_reply = Frozen.of(copy reply)
  session.expires_at = now + @timeout
  if reply.starts_with("error ") {
    session.refusals = with_newest(session.refusals, session.last_number, reply)
  }
}

// Records how a store ended, as the reply to any repeat of it, unless its console has gone.
pub fn Sessions.keep_receipt(edit self, id: SessionId, number: Int, reply: Str) {
  edit session = @by_id.get(id) else return
  if session.last_number == number { session.last_reply = Frozen.of(copy reply) }
  session.stores = with_newest(session.stores, number, reply)
}

pub fn Sessions.first_deadline(self) -> MonotonicTime? {
  claim every _, session in @by_id { result is some(first) and first <= session.expires_at }

  @by_id.map((_, session) => session.expires_at).min()
}

pub spec fn Sessions.is_alive(self, id: SessionId, now: MonotonicTime) -> Bool {
  @by_id.get(id) is some(session) and now < session.expires_at
}

// Drops the consoles whose time has run out, and returns them.
pub fn Sessions.expire(edit self, now: MonotonicTime) -> List<Session> {
  claim every id: SessionId {
    if (old self).is_alive(id, now) {
      identical(@by_id.get(id), (old @by_id).get(id))
    } else {
      not @by_id.has(id)
    }
  }

  claim every name: Name {
    every key: Key {
      (old self).alone_has(self, name, key)
        == any session in result { session.name == name and session.holds(key) }
    }
  }

  claim @has_same_keys(old self) == every session in result { session.held().is_empty() }

  vanished = @by_id.values().filter(session => session.expires_at <= now)
  @by_id.retain((_, session) => now < session.expires_at)
  free_abandoned(edit @by_id)
  prove every id, session in old @by_id {
    if session.expires_at <= now and not session.held().is_empty() { not @has_same_keys(old self) }
  } by {
    key = session.held()[0]
    prove (old self).holds(id, key) and not @holds(id, key)
  }

  vanished
}

// ## Keys
// A key is held while it's pressed or caught. It's kept only in the session of the console that
// pressed it, so it can't outlast that.

pub spec fn Sessions.is_held(self, key: Key) -> Bool {
  any _, session in @by_id { session.holds(key) }
}

pub spec fn Sessions.is_held_by(self, name: Name, key: Key) -> Bool {
  any _, session in @by_id { session.name == name and session.holds(key) }
}

pub spec fn Sessions.presses(self, id: SessionId, key: Key) -> Bool {
  @by_id.get(id) is some(session) and session.pressed.has(key)
}

pub spec fn Sessions.holds(self, id: SessionId, key: Key) -> Bool {
  @by_id.get(id) is some(session) and session.holds(key)
}

// A session of this name holds the key here, and doesn't in `other`.
pub spec fn Sessions.alone_has(self, other: Sessions, name: Name, key: Key) -> Bool {
  any id, session in @by_id {
    session.name == name and session.holds(key) and not other.holds(id, key)
  }
}

pub spec fn Sessions.has_same_keys(self, before: Sessions) -> Bool {
  every id: SessionId {
    every key: Key { @holds(id, key) == before.holds(id, key) }
  }
}

pub fn Sessions.press(edit self, id: SessionId, keys: Set<Key>) {
  claim every holder: SessionId {
    every key: Key {
      @presses(holder, key) == ((old self).presses(holder, key) or (holder == id and keys.has(key)))
    }
  }

  @by_id[id].pressed.add_all(keys)
}

pub fn Sessions.release(edit self, id: SessionId, keys: Set<Key>) {
  claim every holder: SessionId {
    every key: Key {
      @presses(holder, key)
        == ((old self).presses(holder, key) and not (holder == id and keys.has(key)))
    }
  }

  @by_id[id].pressed.remove_all(keys)
}

pub fn Sessions.latch(edit self, id: SessionId, keyboard: KeyboardId) {
  @latches += 1
  @by_id[id].last_latch[keyboard] = @latches
  for _, edit session in @by_id {
    for key in session.pressed {
      if key.keyboard == keyboard and not session.caught.has(key) { session.caught[key] = @latches }
    }
  }
}

pub fn Sessions.unlatch(edit self, keyboard: KeyboardId) {
  for _, edit session in @by_id { session.caught.retain((key, _) => key.keyboard != keyboard) }
}

// Frees the keys that were caught only by consoles that have gone, which will never unlatch them.
fn free_abandoned(edit by_id: Map<SessionId, Session>) {
  var newest = Map<KeyboardId, LatchNumber>()
  for _, session in by_id {
    for keyboard, number in session.last_latch {
      newest[keyboard] = max(newest.get(keyboard) else number, number)
    }
  }

  for _, edit session in by_id {
    session.caught.retain((key, first) => newest.get(key.keyboard) is some(last) and first <= last)
  }
}

pub fn Sessions.held_keys(self) -> Set<Key> {
  claim every key: Key { result.has(key) == @is_held(key) }

  var keys = Set<Key>()
  for _, session in @by_id {
    keys.add_all(session.pressed)
    for key, _ in session.caught { keys.add(key) }
  }

  keys
}

// Returns the names of the consoles that hold this key down.
pub fn Sessions.holders_of(self, key: Key) -> List<Name> {
  claim every name: Name { result.has(name) == @is_held_by(name, key) }

  var holders = List<Name>()
  for _, session in @by_id {
    if session.holds(key) { holders.push(session.name) }
  }

  holders.sorted()
}
