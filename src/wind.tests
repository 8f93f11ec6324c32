import random
import ./layout { RankId }
import ./village

const main_bellows = Bellows { name: "main", pressure: 800, volume: 300, blower: 60 }

fn pressure_after(milliseconds: Int, start_percent: Int, demand: Size) -> Int {
  organ = Layout { bellows: [main_bellows] }
  air = capacity(main_bellows) * start_percent / 100
  var wind = Wind {
    reservoirs: [Reservoir { bellows: main_bellows, air, demand }],
    time: Clock.monotonic(),
  }

  wind.run_until(wind.time + 1ms * milliseconds)
  wind.gauge(BellowsId.at(organ.bellows, 0)).pressure
}

test "a pipe's flow halves with each octave, and never reaches nothing" {
  principal = village.build().ranks[0]
  expect [36, 42, 48, 60].map(note => pipe_flow(principal, note)) == [2400, 1697, 1200, 600]
  expect pipe_flow(Rank { ..principal, flow: 1 }, 108) == 1
}

// These are worked out from the equations, with f for the fraction of full pressure.
test "the wind settles where the blower matches the pipes" {
  expect pressure_after(60_000, 100, 0) == 800
  expect pressure_after(60_000, 100, 30_000) == 760   // 600 (1 - f) = 30 sqrt(f)
  expect pressure_after(60_000, 100, 100_000) == 288  // 60 = 100 sqrt(f)
}

test "an empty bellows fills at the blower's pace, and then completely" {
  expect pressure_after(2500, 0, 0) == 400
  expect pressure_after(365 * 86_400_000, 0, 0) == 800
}

test "a heavier load never leaves more pressure" (light: u16, extra: u16, milliseconds: u8) {
  time = 20 * Int(milliseconds)
  expect pressure_after(time, 100, 3 * (Int(light) + extra))
    <= pressure_after(time, 100, 3 * Int(light))
}

// The pressure after each of 100 milliseconds, with the keys from 36 to `top` held.
fn course_of_tiny_bellows(top: Note) -> List<Int> {
  organ = village.build("""
    \{"bellows": [\{"name": "b", "pressure": 1000, "volume": 1, "blower": 100}],
     "ranks": [\{"name": "r", "bellows": "b", "low": 36, "high": 96, "flow": 100000}],
     "keyboards": [], "stops": []}
    """)
  var wind = Wind(organ, Clock.monotonic()), pipes = Set<Pipe>(), pressures = List<Int>()
  for note in 36..=top { pipes.add(Pipe { rank: RankId(0), note }) }

  wind.supply(organ, pipes)
  for _ in 0..100 {
    wind.run_until(wind.time + 1ms)
    pressures.push(wind.gauge(BellowsId(0)).pressure)
  }

  pressures
}

test "a tiny bellows falls steadily, and lower with each key" {
  top = each(37..=96)
  lighter = course_of_tiny_bellows(top - 1)
  heavier = course_of_tiny_bellows(top)
  expect heavier.reversed().is_sorted()
  for at, pressure in heavier { expect pressure <= lighter[at] }
}

test "a tiny bellows settles where its blower matches the pipes" {
  expect course_of_tiny_bellows(42).last() == 28  // 100 = 592.4 sqrt(f)
  expect course_of_tiny_bellows(43).last() == 23  // 100 = 659.1 sqrt(f)
}

// Air is compared, since a pascal is too coarse to show a slip in the rounding.
test "in any bellows, more air or less demand never leaves less air" (
  bellows: Bellows,
  seed: u64,
  gap: u8,
  demand: u32,
  extra: u8,
) {
  var rng = random.new(seed)
  full = capacity(bellows)
  for range in [full, full / 10, 1000] {
    offset = rng.below(range + 1)
    for air in [offset, full - offset] {
      more = min(air + gap, full)
      expect step(bellows, air, Int(demand) + extra) <= step(bellows, more, demand)
    }
  }
}

test "the pipes leave the most air that covers its own outflow" (air: u16, demand: u32) {
  tiny = Bellows { ..main_bellows, volume: 1 }
  left = drain(tiny, air, demand)
  expect left + outflow(tiny, left, demand) <= air < left + 1 + outflow(tiny, left + 1, demand)
}

test "no demand is too great to work out" { expect pressure_after(10, 100, 1 << 56) == 0 }

test "the wind is the same however often it's looked at" {
  organ = village.build()
  start = Clock.monotonic()
  var watched = Wind(organ, start)
  watched.reservoirs[0].demand = 50_000
  var left_alone = copy watched
  for i in 1..=1000 { watched.run_until(start + 700us * i) }

  left_alone.run_until(start + 700ms)
  expect watched == left_alone
}

test "the comparison that's proved can tell a heavier load from a lighter" {
  organ = village.build()
  start = Clock.monotonic()
  chord = Set.of([36, 40, 43].map(note => Pipe { rank: RankId(0), note }))
  heavier = Passage { fewer: Set(), more: chord, until: start + 1s }
  lighter = Passage { fewer: chord, more: Set(), until: start + 1s }
  expect is_lower_with_more_pipes(organ, start, [heavier], BellowsId(0))
  expect not is_lower_with_more_pipes(organ, start, [lighter], BellowsId(0))
}
