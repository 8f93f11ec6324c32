// The air in each bellows, simulated a millisecond at a time.
//
// A bellows' pressure is in proportion to how full it is. Pipes draw on it with the square root of
// that pressure. The blower refills it through a valve, which is shut when the bellows is full and
// wide open once it has fallen by a tenth. So a load that the blower can meet sags the wind by up
// to a tenth, and a greater one drains the bellows until the pipes take no more than comes in.
//
// Air is counted in microliters, since a milliliter a second is a microliter a millisecond.
part proofs/wind

import ./action { Pipe }
import ./layout { Bellows, BellowsId, Layout, Note, Rank }

const million = 1_000_000

// 2 to the power of -n/12, in thousandths.
const semitone_ratios = [1000, 944, 891, 841, 794, 749, 707, 667, 630, 595, 561, 530]

// What a pipe draws at full pressure, in milliliters a second. It halves with each octave.
fn pipe_flow(rank: Rank, note: Note) -> Int {
  require note >= rank.compass.low

  claim never panics
  claim 1 <= result <= rank.flow

  semitones = note - rank.compass.low
  (rank.flow * semitone_ratios[semitones % 12]).ceil_div(1000 << (semitones / 12))
}

fn capacity(bellows: Bellows) -> Int { bellows.volume * million }

// In millionths.
fn fullness(bellows: Bellows, air: Size) -> Int { air / bellows.volume }

// In milliliters a second, as `demand` is, which is what the pipes would draw at full pressure.
fn outflow(bellows: Bellows, air: Size, demand: Size) -> Size {
  require air <= capacity(bellows)

  claim never panics
  claim result == exact_outflow(bellows, air, demand)

  root = (fullness(bellows, air) * million).isqrt()

  prove root == root_of(bellows, air)

  // This is demand * root / million, in two parts so that no demand can overflow.
  demand / million * root + (demand % million * root).ceil_div(million)
}

// Returns the air after a millisecond of the blower. The valve's opening isn't rounded on the way,
// which would let an emptier bellows overtake a fuller one.
fn refill(bellows: Bellows, air: Size) -> Size {
  require air <= capacity(bellows)

  room = capacity(bellows) - air
  through_valve = (bellows.blower * room).ceil_div(100 * bellows.volume)
  air + min(min(through_valve, bellows.blower * 1000), room)
}

// Returns the air after a millisecond of the pipes, which draw at the pressure that they leave. At
// the pressure that they found, they could empty a small bellows, which would then bounce back.
// So this is the most that can be left with enough to spare for its own outflow.
fn drain(bellows: Bellows, air: Size, demand: Size) -> Size {
  require air <= capacity(bellows)

  claim never panics
  claim terminates
  claim is_most_left(bellows, air, demand, result)

  proof outflow_rises_with_air(bellows, demand)
  var low = 0, high = air
  while low < high {
    decreases high - low

    // The answer is between the bounds.
    invariant 0 <= low <= high <= air
    invariant can_leave(bellows, air, demand, low)
    invariant high == air or not can_leave(bellows, air, demand, high + 1)

    // Each bound narrows the other, which is enough unless the bellows is small for its load.
    low = (air - outflow(bellows, high, demand)).clamp(low, high)
    high = min(high, air - outflow(bellows, low, demand))
    if low == high { break }
    middle = (low + high + 1) / 2
    if middle + outflow(bellows, middle, demand) <= air { low = middle } else { high = middle - 1 }
  }

  low
}

// Returns the air that's left a millisecond later.
fn step(bellows: Bellows, air: Size, demand: Size) -> Size {
  require air <= capacity(bellows)

  claim never panics
  claim terminates
  claim result <= capacity(bellows)

  // No more comes in than the blower gives, and no more goes out than the pipes can draw.
  claim air - demand <= result <= air + bellows.blower * 1000

  // At rest it fills, and it can't stay full while a pipe sounds.
  claim if demand == 0 { result > air or result == capacity(bellows) }
  claim if demand > 0 and air == capacity(bellows) { result < air }

  proof outflow_rises_with_air(bellows, demand)
  drain(bellows, refill(bellows, air), demand)
}

spec fn air_after(bellows: Bellows, air: Size, demand: Size, milliseconds: Int) -> Size {
  require air <= capacity(bellows)

  claim result <= capacity(bellows)

  if milliseconds <= 0 { return air }
  step(bellows, air_after(bellows, air, demand, milliseconds - 1), demand)
}

type Reservoir { bellows: Bellows, air: Size, demand: Size = 0 }
  claim @air <= capacity(@bellows)

fn Reservoir.run(edit self, milliseconds: Int) {
  claim @bellows == old @bellows and @demand == old @demand
  claim @air == air_after(@bellows, old @air, @demand, milliseconds)

  for done in 0..milliseconds {
    // It has run for `done` milliseconds, and if it has settled, the rest would change nothing.
    invariant @air == air_after(@bellows, old @air, @demand, done)

    proof stays_settled(@bellows, old @air, @demand, done, milliseconds)
    air = step(@bellows, @air, @demand)
    if air == @air { return }  // It has settled, so a long rest costs nothing.
    @air = air
  }
}

// `reservoirs` is in the order of the layout's bellows.
pub type Wind { reservoirs: List<Reservoir>, pub readonly time: MonotonicTime }

// What a pipe asks of the bellows at this position.
spec fn demand_of(layout: Layout, at: Int, pipe: Pipe) -> Int {
  claim result >= 0

  rank = layout.ranks.get(Int(pipe.rank)) else return 0
  if Int(rank.bellows) != at or pipe.note < rank.compass.low { return 0 }
  pipe_flow(rank, pipe.note)
}

pub spec fn Wind.is_for(self, layout: Layout) -> Bool {
  @reservoirs.size == layout.bellows.size
    and every at, reservoir in @reservoirs { reservoir.bellows == layout.bellows[at] }
}

// Each bellows' demand is the sum over those of these pipes that stand on it, each counted once.
pub spec fn Wind.feeds(self, layout: Layout, pipes: [Pipe]) -> Bool {
  pipes.all_distinct(pipe => pipe) and every at, reservoir in @reservoirs {
    reservoir.demand == pipes.sum(pipe => demand_of(layout, at, pipe))
  }
}

// Both have the same bellows, with the same air in them at the same time.
pub spec fn Wind.has_same_air(self, other: Wind) -> Bool {
  @time == other.time
    and @reservoirs.size == other.reservoirs.size
    and every at, reservoir in @reservoirs {
      reservoir.bellows == other.reservoirs[at].bellows
        and reservoir.air == other.reservoirs[at].air
    }
}

// The organ starts with its bellows full.
pub fn Wind.new(layout: Layout, now: MonotonicTime) -> Wind {
  claim result.is_for(layout) and result.feeds(layout, [])

  Wind {
    reservoirs: layout.bellows.map(bellows => Reservoir { bellows, air: capacity(bellows) }),
    time: now,
  }
}

// These are the pipes that draw air from now on.
pub fn Wind.supply(edit self, layout: Layout, sounding: Set<Pipe>) {
  claim @feeds(layout, sounding.keys())
  claim @has_same_air(old self)

  for edit reservoir in @reservoirs { reservoir.demand = 0 }
  for pipe in sounding {
    rank = layout.ranks[pipe.rank]
    @reservoirs[Int(rank.bellows)].demand += pipe_flow(rank, pipe.note)
  }
}

// What's left of a millisecond is kept for the next call, so polling doesn't alter the wind.
pub fn Wind.run_until(edit self, time: MonotonicTime) {
  claim @reservoirs.size == old @reservoirs.size
  claim @time <= time and time - @time < 1ms
  claim every at, before in old @reservoirs {
    @reservoirs[at].bellows == before.bellows
      and @reservoirs[at].demand == before.demand
      and @reservoirs[at].air
        == air_after(before.bellows, before.air, before.demand, (time - old @time).ms())
  }

  milliseconds = (time - @time).ms()
  for edit reservoir in @reservoirs { reservoir.run(milliseconds) }

  @time += Duration.from_ms(milliseconds)
}

// In pascals, and milliliters a second.
pub data Gauge { pressure: Int, flow: Int }

pub fn Wind.gauge(self, id: BellowsId) -> Gauge {
  claim 0 <= result.pressure <= @reservoirs[Int(id)].bellows.pressure

  // It shows its rating exactly when it's full.
  spec shown = @reservoirs[Int(id)]
  claim (result.pressure == shown.bellows.pressure) == (shown.air == capacity(shown.bellows))

  Reservoir { bellows, air, demand } = @reservoirs[Int(id)]
  Gauge {
    pressure: bellows.pressure * fullness(bellows, air) / million,
    flow: outflow(bellows, air, demand),
  }
}

// ## More pipes never raise the pressure

// A stretch of time, in which one organ sounds `fewer` pipes and its twin sounds `more`.
pub data Passage { fewer: Set<Pipe>, more: Set<Pipe>, until: MonotonicTime }

// Plays both organs from the start, and returns whether the twin's gauge is then no higher. Only
// the prover and the tests use this.
pub fn is_lower_with_more_pipes(
  layout: Layout,
  start: MonotonicTime,
  passages: [Passage],
  id: BellowsId,
) -> Bool {
  // **It always is,** for any organ, however the pipes come and go and however long they sound.
  claim if every passage in passages { passage.more.has_all(passage.fewer) } { result }

  var light = Wind(layout, start), heavy = Wind(layout, start)
  spec is_nested = every passage in passages { passage.more.has_all(passage.fewer) }
  for passage in passages {
    invariant light.is_for(layout) and heavy.is_for(layout) and light.time == heavy.time
    invariant if is_nested { is_no_fuller(heavy, light) }

    light.supply(layout, passage.fewer)
    heavy.supply(layout, passage.more)
    proof if is_nested { passage_keeps_order(layout, passage, light, heavy) }
    light.run_until(passage.until)
    heavy.run_until(passage.until)
  }

  heavy.gauge(id).pressure <= light.gauge(id).pressure
}
