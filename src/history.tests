import ./layout { KeyboardId, RankId }

// Its time tells it from the others, and its items are spread over every kind of line.
fn entry_of(ms: Int, items: Int) -> Entry {
  share = items / 7
  keys = ConsoleKeys {
    console: "a",
    keys: List.filled(share, Key { keyboard: KeyboardId(0), note: 60 }),
  }

  pipe = Pipe { rank: RankId(0), note: 60 }
  moves = Moves {
    up: [keys, keys],
    down: [keys],
    off: List.filled(share, KnobId(0)),
    on: List.filled(share, KnobId(0)),
    silent: List.filled(share, pipe),
    speak: List.filled(items - 6 * share, pipe),
  }

  Entry { ms, cause: :vanish, moves, pressures: [(BellowsId(0), 800)] }
}

// Each entry's time is its number.
fn history_of(sizes: [Int]) -> History {
  var history = History()
  for items in sizes { history.add(entry_of(history.newest + 1, items)) }

  history
}

fn History.outline(self, after: Size) -> (Int, List<Int>, Int) {
  Page { lost, first, entries, more } = @page(after)
  for at, entry in entries { expect entry.ms == first + at }

  (lost, entries.map(entry => entry.ms), more)
}

fn numbers(first: Int, last: Int) -> List<Int> {
  List.filled_by(last - first + 1, at => first + at)
}

test "a page ends after 100 entries, or the one that brings it to 1,000 items" {
  expect History().outline(0) == (0, [], 0)
  expect history_of(List.filled(101, 9)).outline(0) == (0, numbers(1, 100), 1)
  history = history_of([500, 499, 1, 0, 5000, 0])
  expect history.outline(0) == (0, [1, 2, 3], 3)
  expect history.outline(3) == (0, [4, 5], 1)
  expect history.outline(5) == (0, [6], 0) and history.outline(6) == (0, [], 0)
}

test "100,000 entries are kept, and a reader is told how many it missed" {
  var history = history_of(List.filled(100_000, 0))
  expect history.outline(0) == (0, numbers(1, 100), 99_900)
  for number in 100_001..=100_050 { history.add(entry_of(number, 0)) }

  expect history.outline(0) == (50, numbers(51, 150), 99_900)
  expect history.outline(49) == (1, numbers(51, 150), 99_900)
  expect history.outline(50) == (0, numbers(51, 150), 99_900)
}

test "2,000,000 items are kept, and entries are dropped whole and only as needed" {
  var history = history_of([0, 1000, 0, 1_999_000])
  expect history.outline(0) == (0, [1, 2], 2)
  history.add(entry_of(5, 1))
  expect history.outline(0) == (2, [3, 4], 1)
  history.add(entry_of(6, 999))
  expect history.outline(0) == (2, [3, 4], 2)
}

test "an entry that's too large to keep is reported as lost" {
  var history = history_of([1, 2_000_001])
  expect history.outline(0) == (2, [], 0) and history.outline(2) == (0, [], 0)
  history.add(entry_of(3, 1))
  expect history.outline(1) == (1, [3], 0)
}
