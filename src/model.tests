// Compares the organ with a slow model that's written from README.md and NOTES.md, and works on
// names alone. Three consoles play it, latch keys, store and recall pistons, leave and vanish.
import ./bench { Bench, Client }
import ./layout { Layout }
import ./organ { Organ }
import ./replay { Replay }
import ./village

// ## The organ
// It's tiny, so that generated parts overlap and form rings.

type Part = Int where 0 <= it <= 2
type Pitch = Int where 12 <= it <= 16
type Interval = Int where -2 <= it <= 2

data CouplerPlan { from: Part, to: Part, shift: Interval }
data StopPlan { keyboard: Part, rank: (Part, Interval), second_rank: (Part, Interval)? }

// Knob n is named nN. The couplers come first.
data Plan { couplers: [CouplerPlan; 6], stops: [StopPlan; 4] }
type KnobNumber = Int where 0 <= it < 10

// No two compasses are the same, and the first rank's spans an octave.
const keyboards = [(12, 16), (13, 16), (12, 15)]
const ranks = [(1, 15), (13, 17), (14, 16)]
const flow = 90_000

// Each is a pressure, a volume and a blower. Rank n is on bellows n % 2.
const bellows = [(900_000, 1, 100), (700_000, 3, 40)]
const timeout = 10  // in milliseconds

fn is_in(compass: (Int, Int), note: Int) -> Bool { compass.0 <= note <= compass.1 }

fn StopPlan.ranks(self) -> List<(Part, Interval)> {
  if @second_rank is some(second) { [@rank, second] } else { [@rank] }
}

fn Plan.keyboard_of(self, knob: Int) -> Part {
  if knob < 6 { @couplers[knob].from } else { @stops[knob - 6].keyboard }
}

fn entries(count: Int, fields: fn(Int) -> Text) -> Text {
  "[{List.filled_by(count, n => "\{{fields(n)}}").join(",")}]"
}

fn Plan.build(self) -> Layout {
  bellows_entries = entries(2, n => """
    "name": "b{n}", "pressure": {bellows[n].0}, "volume": {bellows[n].1}, "blower": {bellows[n].2}
    """)
  rank_entries = entries(3, n => """
    "name": "r{n}", "bellows": "b{n % 2}", "low": {ranks[n].0}, "high": {ranks[n].1}, "flow": {flow}
    """)
  keyboard_entries = entries(3, n => """
    "name": "k{n}", "low": {keyboards[n].0}, "high": {keyboards[n].1}
    """)
  coupler_entries = entries(6, n => """
    "name": "n{n}", "keyboard": "k{@couplers[n].from}", "plays": "k{@couplers[n].to}",
    "shift": {@couplers[n].shift}
    """)
  stop_entries = entries(4, n => {
    played = @stops[n].ranks()
    listed = entries(played.size, i => "\"rank\": \"r{played[i].0}\", \"shift\": {played[i].1}")
    "\"name\": \"n{6 + n}\", \"keyboard\": \"k{@stops[n].keyboard}\", \"ranks\": {listed}"
  })

  village.build("""
    \{"bellows": {bellows_entries}, "ranks": {rank_entries}, "keyboards": {keyboard_entries},
     "couplers": {coupler_entries}, "stops": {stop_entries}}
    """)
}

// ## The model

type ConsoleName = ann | bo | cy

// One of a console's keys, and a console whose latch caught it.
data Catch { key: (Int, Int), latcher: ConsoleName }

data ModelConsole { deadline: Int, pressed: Set<(Int, Int)> = Set(), catches: Set<Catch> = Set() }

fn ModelConsole.held(self) -> Set<(Int, Int)> {
  Set.of(@pressed.keys() + @catches.map(each => each.key))
}

data Model {
  plan: Plan,
  now: Int = 0,  // in milliseconds
  consoles: Map<ConsoleName, ModelConsole> = Map(),
  drawn: Set<Int> = Set(),
  pistons: Map<Int, Map<Int, Bool>> = Map(),  // whether each knob that a piston sets is on
  air: List<Int> = bellows.map(each => each.1 * 1_000_000),
  entries: List<List<Text>> = [],  // the lines of each
}

// One way to sound a pipe. `words` is its line in the reply to `why`.
data Way { pipe: (Int, Int), words: List<Text> }

// Tries every chain of up to five couplers. With three keyboards, a longer one must go around a
// ring.
fn Model.ways_from(self, key: (Int, Int), may_shift: Bool, words: [Text]) -> List<Way> {
  (keyboard, note) = key
  var ways = List<Way>()
  if not is_in(keyboards[keyboard], note) { return ways }
  for n, stop in @plan.stops {
    if stop.keyboard != keyboard or not @drawn.has(6 + n) { continue }
    for (rank, shift) in stop.ranks() {
      if not is_in(ranks[rank], note + shift) { continue }
      ways.push(Way { pipe: (Int(rank), note + shift), words: words + ["n{6 + n}"] })
    }
  }

  for n, coupler in @plan.couplers {
    if words.size == 3 + 5 or coupler.from != keyboard or not @drawn.has(n) { continue }
    if coupler.shift != 0 and not may_shift { continue }
    next = (Int(coupler.to), note + coupler.shift)
    ways.append(@ways_from(next, may_shift and coupler.shift == 0, words + ["n{n}"]))
  }

  ways
}

fn Model.ways(self) -> List<Way> {
  var ways = List<Way>()
  for name, console in @consoles {
    for key in console.held() {
      ways.append(@ways_from(key, true, ["{name}", "k{key.0}", "{key.1}"]))
    }
  }

  ways
}

fn demand_on(source: Int, ways: [Way]) -> Int {
  Set.of(ways.map(way => way.pipe)).keys().filter(pipe => pipe.0 % 2 == source).sum(pipe => {
    semitones = pipe.1 - ranks[pipe.0].0
    thousandths =
      (1000.0 * F64(0.5).pow(F64(semitones % 12) / 12.0)).round().to_int_clamped(0, 1000)
    (flow * thousandths).ceil_div(1000 << (semitones / 12))
  })
}

fn drawn_from(source: Int, air: Int, demand: Int) -> Int {
  (demand * (air / bellows[source].1 * 1_000_000).isqrt()).ceil_div(1_000_000)
}

fn Model.blow_until(edit self, time: Int) {
  ways = @ways()
  for source, (_, volume, blower) in bellows {
    demand = demand_on(source, ways)
    full = volume * 1_000_000
    for _ in @now..time {
      open = min(10 * (full - @air[source]), full)
      filled = min(@air[source] + (blower * 1000 * open).ceil_div(full), full)

      // The most that can be left after the pipes have drawn on it, found a bit at a time.
      var left = 0
      for bit in reverse 0..22 {
        more = left + (1 << bit)
        if more + drawn_from(source, more, demand) <= filled { left = more }
      }

      @air[source] = left
    }
  }

  @now = time
}

fn Model.drop(edit self, name: ConsoleName) {
  @consoles.swap_remove(name)
  for _, edit console in @consoles { console.catches.retain(each => each.latcher != name) }
}

// Consoles that are found to have vanished all stop drawing air at the first one's deadline.
fn Model.wait(edit self, milliseconds: Int) {
  end = @now + milliseconds
  @blow_until(min(@consoles.values().map(console => console.deadline).min() else end, end))
  before = copy self
  for name, console in before.consoles {
    if console.deadline <= end { @drop(name) }
  }

  if not key_lines("up", before, self).is_empty() {
    @entries.push(["vanish {@entries.size + 1} {@now}"] + @lines_since(before))
  }

  @blow_until(end)
}

fn Model.pressure(self, source: Int) -> Int {
  bellows[source].0 * (@air[source] / bellows[source].1) / 1_000_000
}

// ## The model's history

// No line, if it would have no items.
fn line_of(start: Str, items: [Text]) -> List<Text> {
  if items.is_empty() { [] } else { ["{start} {items.join(" ")}"] }
}

fn notes_where(is_listed: fn(Int) -> Bool) -> List<Text> {
  List.filled_by(20, note => note).filter(note => is_listed(note)).map(note => "{note}")
}

fn Model.holds(self, name: ConsoleName, key: (Int, Int)) -> Bool {
  @consoles.get(name) is some(console) and console.held().has(key)
}

// Each of these lists what's so in `a` and not in `b`.
fn key_lines(verb: Str, a: Model, b: Model) -> List<Text> {
  ConsoleName.all.flat_map(
    name => [0, 1, 2].flat_map(
      n => line_of(
        "{verb} {name} k{n}",
        notes_where(note => a.holds(name, (n, note)) and not b.holds(name, (n, note))),
      )
    )
  )
}

fn knob_lines(verb: Str, a: Model, b: Model) -> List<Text> {
  stops_first = [6, 7, 8, 9, 0, 1, 2, 3, 4, 5]
  line_of(verb, stops_first.filter(n => a.drawn.has(n) and not b.drawn.has(n)).map(n => "n{n}"))
}

fn pipe_lines(verb: Str, a: Set<(Int, Int)>, b: Set<(Int, Int)>) -> List<Text> {
  [0, 1, 2].flat_map(
    n => line_of("{verb} r{n}", notes_where(note => a.has((n, note)) and not b.has((n, note))))
  )
}

fn Model.pipes(self) -> Set<(Int, Int)> { Set.of(@ways().map(way => way.pipe)) }

fn Model.lines_since(self, before: Model) -> List<Text> {
  (then, now) = (before.pipes(), @pipes())
  moved = then.difference(now).keys() + now.difference(then).keys()
  sources = [0, 1].filter(source => moved.any(pipe => pipe.0 % 2 == source))
  key_lines("up", before, self)
    + key_lines("down", self, before)
    + knob_lines("off", before, self)
    + knob_lines("on", self, before)
    + pipe_lines("silent", then, now)
    + pipe_lines("speak", now, then)
    + sources.map(source => "wind b{source} {@pressure(source)}")
}

fn Model.state(self) -> List<Text> {
  at_rest = Model { plan: @plan }
  ["at {@entries.size}"]
    + key_lines("down", self, at_rest)
    + knob_lines("on", self, at_rest)
    + pipe_lines("speak", @pipes(), Set())
}

// ## Comparing them

type PistonNumber = Int where 1 <= it <= 2
type Pause = Int where 0 <= it <= timeout + 1

type Move =
  | press(Part, Pitch, Pitch)
  | release(Part, Pitch)
  | latch(Part)
  | unlatch(Part)
  | on(KnobNumber, KnobNumber)
  | off(KnobNumber)
  | cancel
  | store(PistonNumber, Part?)
  | recall(PistonNumber)
  | poll
  | stray(is_early: Bool)
  | bye
  | wait(Pause)

// Returns the command for a move, and the first line of its reply.
fn Model.make(edit self, name: ConsoleName, move: Move) -> (Text, Text) {
  @consoles[name].deadline = @now + timeout
  match move {
    :press(keyboard, a, b) => {
      command = "press k{keyboard} {a} {b}"
      for note in [a, b] {
        if not is_in(keyboards[keyboard], note) { return (command, "error no-such-key {note}") }
      }

      for note in [a, b] { @consoles[name].pressed.add((Int(keyboard), Int(note))) }

      (command, "ok")
    }
    :release(keyboard, note) => {
      @consoles[name].pressed.swap_remove((Int(keyboard), Int(note)))
      is_key = is_in(keyboards[keyboard], note)
      ("release k{keyboard} {note}", if is_key { "ok" } else { "error no-such-key {note}" })
    }
    :latch(keyboard) => {
      for _, edit console in @consoles {
        for key in console.held() {
          if key.0 == keyboard { console.catches.add(Catch { key, latcher: name }) }
        }
      }

      ("latch k{keyboard}", "ok")
    }
    :unlatch(keyboard) => {
      for _, edit console in @consoles { console.catches.retain(each => each.key.0 != keyboard) }

      ("unlatch k{keyboard}", "ok")
    }
    :on(a, b) => {
      @drawn.extend([Int(a), Int(b)])
      ("on n{a} n{b}", "ok")
    }
    :off(knob) => {
      @drawn.swap_remove(knob)
      ("off n{knob}", "ok")
    }
    :cancel => {
      @drawn.clear()
      ("cancel", "ok")
    }
    :store(piston, keyboard) => {
      var settings = Map<Int, Bool>()
      for knob in 0..10 {
        if keyboard is none or keyboard == @plan.keyboard_of(knob) {
          settings[knob] = @drawn.has(knob)
        }
      }

      @pistons[piston] = settings
      ("store {piston} {keyboard.map(n => "k{n}") else ""}", "ok")
    }
    :recall(piston) => {
      settings = @pistons.get(piston) else return ("recall {piston}", "error empty-piston")
      for knob, is_on in settings {
        if is_on { @drawn.add(knob) } else { @drawn.swap_remove(knob) }
      }

      ("recall {piston}", "ok")
    }
    :poll => ("pipes", "ok")
    :bye => {
      @drop(name)
      ("bye", "ok")
    }
    :stray(_) | :wait(_) => panic("not a request in order")
  }
}

fn play(edit bench: Bench, edit model: Model, name: ConsoleName, move: Move) {
  if move is :wait(milliseconds) {
    bench.now += 1ms * milliseconds
    return model.wait(milliseconds)
  }

  if not model.consoles.has(name) {
    if bench.clients.has(name.name) { expect bench.send(name.name, "ping") == ["no-session"] }
    bench.hello(name.name)
    model.consoles[name] = ModelConsole { deadline: model.now + timeout }
  }

  if move is :stray(is_early) {
    Client { id, number: last } = bench.clients[name.name]
    _ = bench.send_as(id, if is_early or last == 0 { last + 2 } else { last }, "cancel")
  } else {
    before = copy model
    (command, reply) = model.make(name, move)
    expect bench.send(name.name, command)[0] == reply
    if move is :poll { return }
    var entry: List<Text> = ["request {model.entries.size + 1} {model.now} {name} {command.trim()}"]
    if reply != "ok" { entry.push(reply) }
    model.entries.push(entry + model.lines_since(before))
  }
}

// The console, keyboard, note and stop of a line of `why`.
fn ends(words: [Text]) -> Text { (words[..3] + words[words.size - 1..]).join(" ") }

// There's one line for each console, key and stop, and it's one of the shortest ways between them.
fn compare_reasons(lines: [Text], ways: [Way]) {
  given = lines.map(line => line.words().map(word => copy word))
  expect given.map(words => ends(words)).sorted()
    == Set.of(ways.map(way => ends(way.words))).keys().sorted()
  for words in given {
    expect ways.any(way => way.words == words)
    expect not ways.any(way => way.words.size < words.size and ends(way.words) == ends(words))
  }
}

// A console of its own asks, so that the players' deadlines aren't moved.
fn compare(edit bench: Bench, edit model: Model, edit replay: Replay) {
  bench.hello("monitor")
  ways = model.ways()
  expect bench.send("monitor", "wind")[1..] == List.filled_by(2, n => {
    "b{n} {model.pressure(n)} {drawn_from(n, model.air[n], demand_on(n, ways))}"
  })

  expect bench.send("monitor", "drawn")[1..].sorted() == model.drawn.map(n => "n{n}").sorted()

  var pipes: List<Text> = ["ok"]
  for rank, (low, high) in ranks {
    var notes = ""
    for note in max(low, 10)..=high {
      to_pipe = ways.filter(way => way.pipe == (rank, note))
      if not to_pipe.is_empty() { notes.add(" {note}") }
      compare_reasons(bench.send("monitor", "why r{rank} {note}")[1..], to_pipe)
    }

    if not notes.is_empty() { pipes.push("r{rank}{notes}") }
  }

  expect bench.send("monitor", "pipes") == pipes

  // Every entry is read again, since none may change.
  expect bench.send("monitor", "history 0")[1..] == model.entries.flat_map(lines => lines)
  state = bench.send("monitor", "state")
  expect state[1..] == model.state()
  replay.apply(bench.send("monitor", "history {replay.at}")[1..])
  expect replay == Replay(state[1..])
  expect bench.send("monitor", "bye") == ["ok"]
  model.entries.push(["request {model.entries.size + 1} {model.now} monitor bye"])
}

fn compare_throughout(plan: Plan, chords: [(Part, Pitch, Pitch)], moves: [(ConsoleName, Move)]) {
  now = Clock.monotonic()
  var bench = Bench { organ: Organ(plan.build(), 1ms * timeout, now), now }, model = Model { plan }

  // It starts with plenty sounding, and a piston that brings that back.
  for n in 0..5 { play(edit bench, edit model, :ann, :on(n, n + 5)) }

  play(edit bench, edit model, :ann, :store(1, none))
  for n, (keyboard, a, b) in chords {
    play(edit bench, edit model, ConsoleName.all[n], :press(keyboard, a, b))
  }

  var replay = Replay {}
  for (name, move) in moves {
    play(edit bench, edit model, name, move)
    compare(edit bench, edit model, edit replay)
  }
}

test "any small organ sounds, explains, draws air and keeps its history as the model does" (
  plan: Plan,
  chords: [(Part, Pitch, Pitch); 2],
  moves: [(ConsoleName, Move); 16],
) {
  compare_throughout(plan, chords, moves)
}

// These keep to four keys, so that most latches catch something and most releases meet it.
type Manual = Int where 0 <= it <= 1
type MiddlePitch = Int where 14 <= it <= 15

type SostenutoMove =
  | press(Manual, MiddlePitch)
  | release(Manual, MiddlePitch)
  | latch(Manual)
  | latch_and_let_go(Manual, player: ConsoleName)
  | unlatch(Manual)
  | bye
  | wait(Pause)

fn SostenutoMove.by(self, name: ConsoleName) -> List<(ConsoleName, Move)> {
  match self {
    :press(keyboard, note) => [(name, :press(keyboard, note, note))]
    :release(keyboard, note) => [(name, :release(keyboard, note))]
    :latch(keyboard) => [(name, :latch(keyboard))]
    :latch_and_let_go(keyboard, player) => [
      (name, :latch(keyboard)),
      (player, :release(keyboard, 14)),
      (player, :release(keyboard, 15)),
    ]
    :unlatch(keyboard) => [(name, :unlatch(keyboard))]
    :bye => [(name, :bye)]
    :wait(pause) => [(name, :wait(pause))]
  }
}

test "keys are caught and freed as the model's are, whoever plays, latches and goes" (
  plan: Plan,
  moves: [(ConsoleName, SostenutoMove); 14],
) {
  chords: List<(Part, Pitch, Pitch)> = [(0, 14, 15), (1, 14, 15), (0, 14, 14)]
  compare_throughout(plan, chords, moves.flat_map(((name, move)) => move.by(name)))
}
