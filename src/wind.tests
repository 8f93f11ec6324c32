import ./village

const main_bellows = Bellows { name: "main", pressure: 800, volume: 300, blower: 60 }

fn pressure_after(milliseconds: Int, start_percent: Int, demand: Size) -> Int {
  organ = Layout { bellows: [main_bellows] }
  air = capacity(main_bellows) * start_percent / 100
  var wind = Wind {
    reservoirs: [Reservoir { bellows: main_bellows, air, demand }],
    time: Clock.monotonic(),
  }

  wind.run_until(wind.time + 1ms * milliseconds)
  wind.gauge(BellowsId.at(organ.bellows, 0)).pressure
}

test "a pipe's flow halves with each octave, and never reaches nothing" {
  principal = village.build().ranks[0]
  expect [36, 42, 48, 60].map(note => pipe_flow(principal, note)) == [2400, 1697, 1200, 600]
  expect pipe_flow(Rank { ..principal, flow: 1 }, 108) == 1
}

// These are worked out from the equations, with f for the fraction of full pressure.
test "the wind settles where the blower matches the pipes" {
  expect pressure_after(60_000, 100, 0) == 800
  expect pressure_after(60_000, 100, 30_000) == 760   // 600 (1 - f) = 30 sqrt(f)
  expect pressure_after(60_000, 100, 100_000) == 288  // 60 = 100 sqrt(f)
}

test "an empty bellows fills at the blower's pace, and then completely" {
  expect pressure_after(2500, 0, 0) == 400
  expect pressure_after(365 * 86_400_000, 0, 0) == 800
}

test "a heavier load never leaves more pressure" (light: u16, extra: u16, milliseconds: u8) {
  time = 20 * Int(milliseconds)
  expect pressure_after(time, 100, 3 * (Int(light) + extra))
    <= pressure_after(time, 100, 3 * Int(light))
}

test "the wind is the same however often it's looked at" {
  organ = village.build()
  start = Clock.monotonic()
  var watched = Wind(organ, start)
  watched.reservoirs[0].demand = 50_000
  var left_alone = copy watched
  for i in 1..=1000 { watched.run_until(start + 700us * i) }

  left_alone.run_until(start + 700ms)
  expect watched == left_alone
}
