import ./bench { Bench }
import ./village

const id = SessionId { address: "here", token: "t".repeat(22) }

fn organ_with_chord(start: MonotonicTime) -> Organ {
  var organ = Organ(village.build(), 3s, start)
  _ = organ.greet(id, "console", start)
  organ.apply(id, :on(["principal-8"]))
  organ.apply(id, :press("great", [36, 40, 43]))
  organ
}

test "a vanished console's pipes stop drawing air at its deadline, however late that's noticed" {
  start = Clock.monotonic()
  var vanishing = organ_with_chord(start), leaving = organ_with_chord(start)
  expect leaving.catch_up(start + 2999ms).is_empty()
  leaving.advance_clock(start + 3s)
  leaving.apply(id, :bye)
  _ = leaving.catch_up(start + 3200ms)

  expect vanishing.catch_up(start + 3200ms).size == 1
  expect vanishing.report(:wind) == leaving.report(:wind)
  expect vanishing.report(:wind) == "main 794 0\nswell-box 950 0\n"
}

test "only so many pistons are saved at once" {
  now = Clock.monotonic()
  var organ = organ_with_chord(now)
  for number in 1..=65 {
    answer = organ.answer(
      id,
      Request { token: id.token, number, command: :store(number, none) },
      none,
      now,
    )
    expect if number <= 64 { answer is :save(_) } else { answer == :reply(:busy) }
  }

  expect organ.finish_save(1, :ok(""))
  expect organ.sessions.turn(id, 64) == :repeat(:busy)
  last = Request { token: id.token, number: 65, command: :store(65, none) }
  expect organ.answer(id, last, none, now) is :save(_)
}

test "consoles that vanish close together are dropped in one step" {
  start = Clock.monotonic()
  var alone = organ_with_chord(start), crowd = organ_with_chord(start)
  other = SessionId { address: "there", token: "token" }
  _ = crowd.greet(other, "other", start + 50ms)
  crowd.apply(other, :press("great", [36]))

  expect alone.catch_up(start + 3100ms).size == 1 and crowd.catch_up(start + 3100ms).size == 2
  expect crowd.wind == alone.wind
}

type Position = Int where 0 <= it < 4

test "however datagrams are lost, repeated or reordered, keys move in order and end up" (
  arrivals: List<Position>,
) {
  start = Clock.monotonic()
  var organ = organ_with_chord(start), carried_out = 0
  changes: List<Change> = [
    :release("great", [36, 40]),
    :press("great", [36]),
    :release("great", [43]),
    :release("great", [36]),
  ]
  sounds = ["principal 36 40 43\n", "principal 43\n", "principal 36 43\n", "principal 36\n", ""]
  for at in arrivals {
    _ = organ.answer(
      id,
      Request { token: id.token, number: at + 1, command: :change(changes[at]) },
      none,
      start,
    )
    if at == carried_out { carried_out += 1 }
    expect organ.report(:pipes) == sounds[carried_out]
  }

  _ = organ.catch_up(start + 3s)
  expect organ.report(:pipes) == ""
    and organ.report(:wind).lines().all(line => line.ends_with(" 0"))
}

table Sample  | command: Str {
  ping        | "ping"
  poll        | "drawn"
  press       | "press great 60"
  store       | "store 1"
  no_command  | "dance"
  no_key      | "release great 60 6"
  no_knob     | "on tuba"
  no_pipe     | "why celeste 47"
  no_keyboard | "store 1 choir"
  no_piston   | "recall 2"
}

type RunLength = Int where 1 <= it <= 70

test "the latest request, and the last 64 refusals and stores, get the same replies again" (
  runs: [(Sample, RunLength); 4],
) {
  now = Clock.monotonic()
  var bench = Bench { organ: organ_with_chord(now), now }, replies = List<Text>()
  commands = runs.flat_map(((sample, length)) => List.filled(length, sample.command))
  for at, command in commands { replies.push(bench.send_as(id, at + 1, command)) }

  var refusals = 0, stores = 0
  for at, command in reverse commands {
    is_refusal = replies[at].starts_with("error ")
    is_store = command.starts_with("store ")
    if is_refusal { refusals += 1 }
    if is_store { stores += 1 }
    is_kept =
      at == commands.size - 1 or (is_refusal and refusals <= 64) or (is_store and stores <= 64)
    expect bench.send_as(id, at + 1, command) == if is_kept { replies[at] } else { "old\n" }
  }
}

test "a full history says what's lost, and how much more there is" {
  start = Clock.monotonic()
  var bench = Bench { organ: Organ(village.build(), 3s, start), now: start + 7900us }
  _ = bench.organ.greet(id, "a", start)
  for number in 1..=100_050 { _ = bench.send_as(id, number, "cancel") }

  rest = List.filled_by(100, at => "request {51 + at} 7 a cancel\n").join("") + "more 99900\n"
  expect bench.send_as(id, 100_051, "history 0") == "ok\nlost 50\n{rest}"
  expect bench.send_as(id, 100_052, "history 50") == "ok\n{rest}"
}

test "consoles that are dropped together share an entry, timed when they stop drawing air" {
  start = Clock.monotonic()
  var organ = Organ(village.build(), 3s, start)
  _ = organ.greet(id, "keyless", start)
  organ.apply(id, :on(["principal-8"]))
  _ = organ.catch_up(start + 50ms)
  chords: List<(Name, List<Note>)> = [("b", [40]), ("a", [62, 60]), ("a", [61]), ("Z", [60])]
  for at, (name, notes) in chords {
    other = SessionId { address: "there", token: "{at}" }
    _ = organ.greet(other, name, start + 50ms)
    organ.apply(other, :press("pedal", [36 + at]))
    organ.apply(other, :press("great", notes))
  }

  _ = organ.catch_up(start + 3100ms)
  expect organ.report(:history("0")).lines() == [
    "vanish 1 3000",
    "up Z great 60",
    "up Z pedal 39",
    "up a great 60 62",
    "up a great 61",
    "up a pedal 37",
    "up a pedal 38",
    "up b great 40",
    "up b pedal 36",
    "silent principal 40 60 61 62",
    "wind main 795",
  ]
}

test "a save that fails is entered when it ends, even if its console has gone" {
  start = Clock.monotonic()
  var organ = Organ(village.build(), 3s, start)
  _ = organ.greet(id, "a", start)
  request = Request { token: id.token, number: 1, command: :store(1, none), words: "store 01" }
  expect organ.answer(id, request, none, start) is :save(_)
  if each(true, false) { organ.apply(id, :bye) }
  _ = organ.catch_up(start + 5s)
  _ = organ.finish_save(1, :refused(:not_saved))
  expect organ.report(:history("0"))
    == "request 1 0 a store 01\nrequest 2 5000 a store 01\nerror not-saved\n"
}
