fn id(number: Int) -> SessionId { SessionId { address: "here", token: "{number}" } }

test "a console lasts until its timeout, and no longer" {
  start = Clock.monotonic()
  var sessions = Sessions(3s)
  sessions.join(id(0), "console", start)
  sessions.advance(id(0), :ok(""), start + 1s)
  expect sessions.expire(start + 3999ms).is_empty()
  expect sessions.expire(start + 4s).map(session => session.name) == ["console"]
  expect sessions.turn(id(0), 2) == :no_session
}

test "a flood of hellos displaces only other hellos, oldest first" {
  start = Clock.monotonic()
  var sessions = Sessions(3s)
  for number in 0..1000 {
    sessions.join(id(number), "console", start + 1ms * number)
    if number == 0 { sessions.advance(id(0), :ok(""), start) }
  }

  expect Set.of(sessions.by_id.keys()) == Set.of([id(0)] + List.filled_by(255, i => id(999 - i)))
}

test "a hello is refused when every place has a console in use" {
  now = Clock.monotonic()
  var sessions = Sessions(3s)
  for number in 0..256 {
    sessions.join(id(number), "console", now)
    sessions.advance(id(number), :ok(""), now)
  }

  expect sessions.join(id(256), "late", now) fails :too_many_consoles
}

test "a console's last 64 stores can be asked about again" {
  now = Clock.monotonic()
  var sessions = Sessions(3s)
  sessions.join(id(0), "console", now)
  for number in 1..=65 {
    sessions.advance(id(0), :busy, now)
    sessions.keep_receipt(id(0), number, :ok("reply {number}"))
  }

  expect sessions.turn(id(0), 1) == :old
  for number in 2..=65 {
    expect sessions.turn(id(0), number) == :repeat(:ok("reply {number}"))
  }
}
