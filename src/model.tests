// Compares the organ with a slow model that's written from README.md, and works on names alone.
import json
import ./organ { Organ }
import ./organ_file { OrganFile }
import ./protocol
import ./sessions { SessionId }

// The organ is tiny, so that generated parts overlap and form rings.
type Part = Int where 0 <= it <= 2
type Pitch = Int where 0 <= it <= 4
type Interval = Int where -2 <= it <= 2

// Coupler or stop number n is named cn or sn. It leads from a keyboard to a keyboard or a rank.
data Link { from: Part, to: Part, shift: Interval }

// Keyboard n and rank n both have the notes from n to 4.
fn exists(part: Int, note: Int) -> Bool { part <= note <= 4 }

fn build(couplers: [Link], stops: [Link]) -> Organ {
  parts = [0, 1, 2]
  keyboards =
    parts.map(n => json.object().put("name", "k{n}").put("low", n).put("high", 4).finish())
  ranks = parts.map(n => """
    \{"name": "r{n}", "bellows": "b", "low": {n}, "high": 4, "flow": 9}
    """)
  coupler_entries = List.filled_by(couplers.size, n => """
    \{"name": "c{n}", "keyboard": "k{couplers[n].from}", "plays": "k{couplers[n].to}",
     "shift": {couplers[n].shift}}
    """)
  stop_entries = List.filled_by(stops.size, n => """
    \{"name": "s{n}", "keyboard": "k{stops[n].from}",
     "ranks": [\{"rank": "r{stops[n].to}", "shift": {stops[n].shift}}]}
    """)
  text = """
    \{"bellows": [\{"name": "b", "pressure": 800, "volume": 1, "blower": 1}],
     "keyboards": [{keyboards.join(",")}], "ranks": [{ranks.join(",")}],
     "couplers": [{coupler_entries.join(",")}], "stops": [{stop_entries.join(",")}]}
    """
  Organ(json.decode_strict<OrganFile>(text).layout(), 3s, MonotonicTime.distant_past())
}

data Model {
  couplers: [Link; 6],
  stops: [Link; 4],
  drawn: Set<Text> = Set(),
  held: Set<(Part, Pitch)> = Set(),
}

// Tries every chain of up to `depth` couplers. With three keyboards, a longer one than five must
// go around a ring.
fn Model.sounds(
  self,
  stop: Link,
  pipe: (Int, Int),
  key: (Int, Int),
  may_shift: Bool,
  depth: Int,
) -> Bool {
  (keyboard, note) = key
  if not exists(keyboard, note) { return false }
  if stop.from == keyboard and (stop.to, note + stop.shift) == pipe { return true }
  for n, coupler in @couplers {
    if depth == 0 or coupler.from != keyboard or not @drawn.has("c{n}") { continue }
    if coupler.shift != 0 and not may_shift { continue }
    next = (Int(coupler.to), note + coupler.shift)
    if @sounds(stop, pipe, next, may_shift and coupler.shift == 0, depth - 1) { return true }
  }

  false
}

// Each is a keyboard, a note and a stop.
fn Model.reasons(self, rank: Int, note: Int) -> List<Text> {
  var found = List<Text>()
  for (keyboard, pressed) in @held {
    for n, stop in @stops {
      if @drawn.has("s{n}") and @sounds(stop, (rank, note), (keyboard, pressed), true, 5) {
        found.push("k{keyboard} {pressed} s{n}")
      }
    }
  }

  found.sorted()
}

type Player { organ: Organ, number: Int = 0 }

const token = "t".repeat(22)
const id = SessionId { address: "here", token }

fn Player.send(edit self, command: Str) -> List<Text> {
  @number += 1
  some(:request(request)) = protocol.parse("{token} {@number} {command}") else panic("no request")
  :reply(reply) =
    @organ.answer(id, request, none, MonotonicTime.distant_past()) else panic("no reply")
  reply.lines().map(line => copy line)
}

type KnobNumber = Int where 0 <= it < 10
type Step = key(Part, Pitch) | knob(KnobNumber)  // Each flips something over.

fn take_step(edit player: Player, edit model: Model, step: Step) {
  match step {
    :key(keyboard, note) => {
      is_down = exists(keyboard, note) and not model.held.swap_remove((keyboard, note))
      if is_down { model.held.add((keyboard, note)) }
      reply = player.send("{if is_down { "press" } else { "release" }} k{keyboard} {note}")
      expect reply == [if exists(keyboard, note) { "ok" } else { "error no-such-key {note}" }]
    }
    :knob(n) => {
      name = if n < 6 { "c{n}" } else { "s{n - 6}" }
      is_on = not model.drawn.swap_remove(name)
      if is_on { model.drawn.add(name) }
      expect player.send("{if is_on { "on" } else { "off" }} {name}") == ["ok"]
    }
  }
}

fn compare(edit player: Player, model: Model) {
  var pipes: List<Text> = ["ok"]
  for rank in 0..3 {
    var notes = ""
    for note in rank..=4 {
      reasons = model.reasons(rank, note)
      if not reasons.is_empty() { notes.add(" {note}") }

      given = player.send("why r{rank} {note}")[1..].map(line => {
        words = line.words().list()
        "{words[1]} {words[2]} {words[words.size - 1]}"
      })

      expect given.sorted() == reasons
    }

    if not notes.is_empty() { pipes.push("r{rank}{notes}") }
  }

  expect player.send("pipes") == pipes
}

test "any small organ sounds and explains what the model does" (
  couplers: [Link; 6],
  stops: [Link; 4],
  steps: [Step; 12],
) {
  var player = Player { organ: build(couplers, stops) }, model = Model { couplers, stops }
  _ = player.organ.greet(id, "me", MonotonicTime.distant_past())
  for n in 0..10 { take_step(edit player, edit model, :knob(n)) }

  for step in steps {
    take_step(edit player, edit model, step)
    compare(edit player, model)
  }
}
