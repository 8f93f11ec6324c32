// The air in each bellows, simulated a millisecond at a time.
//
// A bellows' pressure is in proportion to how full it is. Pipes draw on it with the square root of
// that pressure. The blower refills it through a valve, which is shut when the bellows is full and
// wide open once it has fallen by a tenth. So a load that the blower can meet sags the wind by up
// to a tenth, and a greater one drains the bellows until the pipes take no more than comes in.
//
// Air is counted in microliters, since a milliliter a second is a microliter a millisecond.
import ./action { Pipe }
import ./layout { Bellows, BellowsId, Layout, Note, Rank }

const million = 1_000_000

// 2 to the power of -n/12, in thousandths.
const semitone_ratios = [1000, 944, 891, 841, 794, 749, 707, 667, 630, 595, 561, 530]

// What a pipe draws at full pressure, in milliliters a second. It halves with each octave.
fn pipe_flow(rank: Rank, note: Note) -> Int {
  semitones = note - rank.compass.low
  (rank.flow * semitone_ratios[semitones % 12]).ceil_div(1000 << (semitones / 12))
}

fn capacity(bellows: Bellows) -> Int { bellows.volume * million }

// In millionths.
fn fullness(bellows: Bellows, air: Size) -> Int { air / bellows.volume }

// In milliliters a second, as `demand` is, which is what the pipes would draw at full pressure.
fn outflow(bellows: Bellows, air: Size, demand: Size) -> Size {
  require air <= capacity(bellows)

  root = (fullness(bellows, air) * million).isqrt()

  // This is demand * root / million, in two parts so that no demand can overflow.
  demand / million * root + (demand % million * root).ceil_div(million)
}

// Returns the air after a millisecond of the blower. The valve's opening isn't rounded on the way,
// which would let an emptier bellows overtake a fuller one.
fn refill(bellows: Bellows, air: Size) -> Size {
  require air <= capacity(bellows)

  room = capacity(bellows) - air
  through_valve = (bellows.blower * room).ceil_div(100 * bellows.volume)
  air + min(min(through_valve, bellows.blower * 1000), room)
}

// Returns the air after a millisecond of the pipes, which draw at the pressure that they leave. At
// the pressure that they found, they could empty a small bellows, which would then bounce back.
// So this is the most that can be left with enough to spare for its own outflow.
fn drain(bellows: Bellows, air: Size, demand: Size) -> Size {
  require air <= capacity(bellows)

  var low = 0, high = air
  while low < high {
    // Each bound narrows the other, which is enough unless the bellows is small for its load.
    low = (air - outflow(bellows, high, demand)).clamp(low, high)
    high = min(high, air - outflow(bellows, low, demand))
    if low == high { break }
    middle = (low + high + 1) / 2
    if middle + outflow(bellows, middle, demand) <= air { low = middle } else { high = middle - 1 }
  }

  low
}

// Returns the air that's left a millisecond later.
fn step(bellows: Bellows, air: Size, demand: Size) -> Size {
  require air <= capacity(bellows)

  // No more comes in than the blower gives, and no more goes out than the pipes can draw.
  claim air - demand <= result <= air + bellows.blower * 1000

  // At rest it fills, and it can't stay full while a pipe sounds.
  claim if demand == 0 { result > air or result == capacity(bellows) }
  claim if demand > 0 and air == capacity(bellows) { result < air }

  drain(bellows, refill(bellows, air), demand)
}

pub proof fn more_demand_never_leaves_more_air(
  bellows: Bellows,
  air: Size,
  light: Size,
  heavy: Size,
) {
  require air <= capacity(bellows), light <= heavy

  claim step(bellows, air, heavy) <= step(bellows, air, light)
}

type Reservoir { bellows: Bellows, air: Size, demand: Size = 0 }
  claim @air <= capacity(@bellows)

fn Reservoir.run(edit self, milliseconds: Int) {
  for _ in 0..milliseconds {
    air = step(@bellows, @air, @demand)
    if air == @air { return }  // It has settled, so a long rest costs nothing.
    @air = air
  }
}

// `reservoirs` is in the order of the layout's bellows.
pub type Wind { reservoirs: List<Reservoir>, time: MonotonicTime }

// The organ starts with its bellows full.
pub fn Wind.new(layout: Layout, now: MonotonicTime) -> Wind {
  Wind {
    reservoirs: layout.bellows.map(bellows => Reservoir { bellows, air: capacity(bellows) }),
    time: now,
  }
}

// These are the pipes that draw air from now on.
pub fn Wind.supply(edit self, layout: Layout, sounding: Set<Pipe>) {
  for edit reservoir in @reservoirs { reservoir.demand = 0 }
  for pipe in sounding {
    rank = layout.ranks[pipe.rank]
    @reservoirs[Int(rank.bellows)].demand += pipe_flow(rank, pipe.note)
  }
}

// What's left of a millisecond is kept for the next call, so polling doesn't alter the wind.
pub fn Wind.run_until(edit self, time: MonotonicTime) {
  milliseconds = (time - @time).ms()
  for edit reservoir in @reservoirs { reservoir.run(milliseconds) }

  @time += Duration.from_ms(milliseconds)
}

// In pascals, and milliliters a second.
pub data Gauge { pressure: Int, flow: Int }

pub fn Wind.gauge(self, id: BellowsId) -> Gauge {
  claim 0 <= result.pressure <= @reservoirs[Int(id)].bellows.pressure

  Reservoir { bellows, air, demand } = @reservoirs[Int(id)]
  Gauge {
    pressure: bellows.pressure * fullness(bellows, air) / million,
    flow: outflow(bellows, air, demand),
  }
}
