// What the consoles did and the pipes played, as numbered entries. Only the newest are kept.
import shared_state { Table, Visitor }
import ./action { Key, Pipe }
import ./layout { BellowsId, KnobId }
import ./names { Name }
import ./protocol { Refusal }
import ./sessions { Session, SessionId, is_only_in }

const max_entries = 100_000
const max_items = 2_000_000
const entries_per_page = 100
const items_per_page = 1000

// Some of one session's keys. Two sessions can have the same name.
pub data ConsoleKeys { console: Name, keys: List<Key> }

// The keys, knobs and pipes that moved in one step. They're put in order when they're read.
pub data Moves {
  up: List<ConsoleKeys> = [],
  down: List<ConsoleKeys> = [],
  off: List<KnobId> = [],
  on: List<KnobId> = [],
  silent: List<Pipe> = [],
  speak: List<Pipe> = [],
}

pub spec fn lists(listed: [ConsoleKeys], console: Name, key: Key) -> Bool {
  any each in listed { each.console == console and each.keys.has(key) }
}

// It has each of `these` that isn't among the `others`, once, and nothing else.
pub spec fn is_difference<T: Key + Copy>(listed: [T], these: Set<T>, others: Set<T>) -> Bool {
  listed.all_distinct(item => item) and every item: T {
    listed.has(item) == (these.has(item) and not others.has(item))
  }
}

// All that one step can move. It leaves out the sessions whose keys can't.
pub data Snapshot {
  sessions: Map<SessionId, Session>,
  drawn: Set<KnobId>,
  sounding: Frozen<Set<Pipe>>,
}

pub fn Moves.between(before: Snapshot, after: Snapshot) -> Moves {
  Moves {
    up: keys_only_in(before.sessions, after.sessions),
    down: keys_only_in(after.sessions, before.sessions),
    off: only_in(before.drawn, after.drawn),
    on: only_in(after.drawn, before.drawn),
    silent: only_in(before.sounding.value, after.sounding.value),
    speak: only_in(after.sounding.value, before.sounding.value),
  }
}

// As `difference`, but without the cost of a third Set. The history keeps the list, so it's given
// no spare room.
pub fn only_in<T: Key + Copy>(these: Set<T>, others: Set<T>) -> List<T> {
  claim is_difference(result, these, others)

  var items = List<T>()
  for item in these {
    if not others.has(item) { items.push(item) }
  }

  items.shrink_to_fit()
  items
}

// The keys that each of `these` sessions holds, and doesn't hold among the `others`.
pub fn keys_only_in(
  these: Map<SessionId, Session>,
  others: Map<SessionId, Session>,
) -> List<ConsoleKeys> {
  claim every name: Name {
    every key: Key {
      lists(result, name, key) == is_only_in(these, others, name, key)
    }
  }

  claim every each in result { not each.keys.is_empty() }

  var listed = List<ConsoleKeys>()
  for id, session in these {
    invariant every each in listed {
      every key in each.keys { is_only_in(these, others, each.console, key) }
    }

    invariant every done, earlier in these {
      every key: Key {
        if not _rest.has(done)
            and earlier.holds(key)
            and not (others.get(done) is some(other) and other.holds(key)) {
          lists(listed, earlier.name, key)
        }
      }
    }

    var keys = session.held()
    if others.get(id) is some(other) { keys.retain(key => not other.holds(key)) }
    keys.shrink_to_fit()
    prove every key: Key {
      keys.has(key)
        == (session.holds(key) and not (others.get(id) is some(other) and other.holds(key)))
    }

    if not keys.is_empty() { listed.push(ConsoleKeys { console: session.name, keys }) }
  }

  listed.shrink_to_fit()
  listed
}

pub type Cause = request(console: Name, words: Text) | vanish

pub data Entry {
  ms: Int,  // since the start
  cause: Cause,
  refusal: Refusal? = none,
  moves: Moves = Moves {},
  pressures: List<(BellowsId, Int)> = [],  // of the bellows that feed the pipes that moved
}

// An item is a note or a knob.
spec fn item_count(entry: Entry) -> Int {
  claim result >= 0

  Moves { up, down, off, on, silent, speak } = entry.moves
  (up + down).sum(each => each.keys.size) + (off + on).size + (silent + speak).size
}

spec fn total_items(entries: [Entry]) -> Int { entries.sum(entry => item_count(entry)) }

spec fn is_within_limits(entries: [Entry]) -> Bool {
  entries.size <= 100_000 and total_items(entries) <= 2_000_000
}

fn Entry.items(self) -> Size {
  claim result == item_count(self)

  Moves { up, down, off, on, silent, speak } = @moves
  keys = up.sum(each => each.keys.size) + down.sum(each => each.keys.size)
  keys + off.size + on.size + silent.size + speak.size
}

// Each change to the organ copies it, so the entries are in a Table, whose copies share their rows.
pub type History {
  pub readonly newest: Size = 0,  // the number of the newest entry
  dropped: Size = 0,              // how many of the oldest are gone
  kept: Table<Int, Entry> = Table(),
  items: Size = 0,                                            // in those that are kept
  pub readonly all: ProofOnly<List<Entry>> = proof_only([]),  // every entry that was ever made
}
  claim @dropped <= @newest and @newest == @all.size
  claim every number: Int { @kept.has(number) == (@dropped < number <= @newest) }
  claim @items == total_items(@all[@dropped..])

  // **An entry never changes.**
  claim every at in @dropped..@newest { @kept.get(at + 1) == @all[at] }
  claim every method { (old @all).is_prefix_of(@all) }

  // The oldest are dropped just as needed.
  claim is_within_limits(@all[@dropped..])
  claim @dropped == 0 or not is_within_limits(@all[@dropped - 1..])

pub fn History.new() -> History { History {} }

pub fn History.visit_tables(edit self, edit visitor: Visitor) { @kept.visit(edit visitor) }

pub fn History.add(edit self, take entry: Entry) {
  claim @all == old @all + [entry]

  @all = proof_only(@all + [entry])
  @newest += 1
  @items += entry.items()
  @kept.put(@newest, entry)
  while @newest - @dropped > max_entries or @items > max_items {
    invariant every number: Int { @kept.has(number) == (@dropped < number <= @newest) }
    invariant @items == total_items(@all[@dropped..])
    invariant every at in @dropped..@newest { @kept.get(at + 1) == @all[at] }
    invariant @dropped == 0 or not is_within_limits(@all[@dropped - 1..])

    @dropped += 1
    @items -= @kept.at(@dropped).items()
    @kept.remove(@dropped)
  }
}

// Of the entries that were asked for, `lost` are gone, these come next, and `more` are newer still.
// `first` is the number of the first one that isn't lost.
pub data Page { lost: Size, first: Size, entries: List<Entry>, more: Size }

pub fn History.page(self, after: Size) -> Page {
  require after <= @newest

  // **A reader never misses an entry without being told,** and gets each as it was made.
  claim result.first == after + result.lost + 1
  claim after + result.lost + result.entries.size + result.more == @all.size
  claim result.entries == @all[after + result.lost..@all.size - result.more]

  // None is lost that there was room to keep.
  claim result.lost == 0 or not is_within_limits(@all[after + result.lost - 1..])

  // It ends at the newest entry, at 100, or with the one that brings it to 1,000 items.
  claim result.more == 0 or result.entries.size == 100 or total_items(result.entries) >= 1000
  claim result.entries.size <= 100
  claim result.entries.is_empty() or total_items(result.entries[..result.entries.size - 1]) < 1000

  start = max(after, @dropped)
  var last = start, entries = List<Entry>(), items = 0
  while last < @newest and entries.size < entries_per_page and items < items_per_page {
    invariant items == total_items(entries)

    last += 1
    entry = @kept.at(last)
    items += entry.items()
    entries.push(entry)
  }

  Page { lost: start - after, first: start + 1, entries, more: @newest - last }
}
