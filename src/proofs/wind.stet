// The terms and lemmas behind the claim that more pipes never raise the pressure.
part of wind

spec fn root_of(bellows: Bellows, air: Int) -> Int {
  ((air / bellows.volume).clamp(0, million) * million).isqrt()
}

spec fn exact_outflow(bellows: Bellows, air: Int, demand: Int) -> Int {
  (demand * root_of(bellows, air) + million - 1) / million
}

proof fn root_rises(bellows: Bellows, less: Int, more: Int) {
  require 0 <= less <= more

  claim 0 <= root_of(bellows, less) <= root_of(bellows, more) <= million
}

proof fn outflow_rises(bellows: Bellows, less: Int, more: Int, light: Int, heavy: Int) {
  require 0 <= less <= more, 0 <= light <= heavy

  claim 0 <= exact_outflow(bellows, less, light) <= exact_outflow(bellows, more, heavy) <= heavy

  root_rises(bellows, less, more)
}

proof fn outflow_rises_with_air(bellows: Bellows, demand: Size) {
  claim every less: Size {
    every more: Size {
      if less <= more {
        0 <= exact_outflow(bellows, less, demand) <= exact_outflow(bellows, more, demand) <= demand
      }
    }
  }
}

spec fn can_leave(bellows: Bellows, air: Int, demand: Int, left: Int) -> Bool {
  left + exact_outflow(bellows, left, demand) <= air
}

spec fn is_most_left(bellows: Bellows, air: Int, demand: Int, left: Int) -> Bool {
  0 <= left <= air
    and can_leave(bellows, air, demand, left)
    and (left == air or not can_leave(bellows, air, demand, left + 1))
}

proof fn refill_keeps_order(bellows: Bellows, less: Size, more: Size) {
  require less <= more <= capacity(bellows)

  claim refill(bellows, less) <= refill(bellows, more)

  divisor = 100 * bellows.volume
  room = capacity(bellows) - more
  gap = more - less

  // The valve makes up no more than the gap between them. With a stronger blower, it fills both.
  if bellows.blower <= divisor {
    prove (bellows.blower * (room + gap)).ceil_div(divisor)
      <= (bellows.blower * room).ceil_div(divisor) + gap
  }
}

proof fn step_keeps_order(bellows: Bellows, less: Size, more: Size, light: Size, heavy: Size) {
  require less <= more <= capacity(bellows), light <= heavy

  claim step(bellows, less, heavy) <= step(bellows, more, light)

  refill_keeps_order(bellows, less, more)
  lower = drain(bellows, refill(bellows, less), heavy)
  upper = drain(bellows, refill(bellows, more), light)
  if upper < lower { outflow_rises(bellows, upper + 1, lower, light, heavy) }
}

proof fn time_keeps_order(
  bellows: Bellows,
  less: Size,
  more: Size,
  light: Size,
  heavy: Size,
  time: Int,
) {
  require less <= more <= capacity(bellows), light <= heavy

  claim air_after(bellows, less, heavy, time) <= air_after(bellows, more, light, time)

  if time > 0 {
    time_keeps_order(bellows, less, more, light, heavy, time - 1)
    lower = air_after(bellows, less, heavy, time - 1)
    upper = air_after(bellows, more, light, time - 1)
    step_keeps_order(bellows, lower, upper, light, heavy)
  }
}

proof fn stays_settled(bellows: Bellows, air: Size, demand: Size, time: Int, later: Int) {
  require air <= capacity(bellows), 0 <= time <= later
  decreases later - time

  claim if air_after(bellows, air, demand, time + 1) == air_after(bellows, air, demand, time) {
    air_after(bellows, air, demand, later) == air_after(bellows, air, demand, time)
  }

  if time < later { stays_settled(bellows, air, demand, time, later - 1) }
}

proof fn subset_asks_less(layout: Layout, at: Int, fewer: [Pipe], more: [Pipe]) {
  require fewer.all_distinct(pipe => pipe), every pipe in fewer { more.has(pipe) }

  claim fewer.sum(pipe => demand_of(layout, at, pipe))
    <= more.sum(pipe => demand_of(layout, at, pipe))

  if fewer.last() is some(last) and more.find(last) is some(found) {
    subset_asks_less(layout, at, fewer[..fewer.size - 1], more.without(found))
  }
}

spec fn is_no_fuller(heavy: Wind, light: Wind) -> Bool {
  heavy.reservoirs.size == light.reservoirs.size
    and every at, reservoir in heavy.reservoirs { reservoir.air <= light.reservoirs[at].air }
}

proof fn passage_keeps_order(layout: Layout, passage: Passage, light: Wind, heavy: Wind) {
  require light.is_for(layout), heavy.is_for(layout), is_no_fuller(heavy, light)
  require light.feeds(layout, passage.fewer.keys()), heavy.feeds(layout, passage.more.keys())
  require passage.more.has_all(passage.fewer)

  spec time = (passage.until - light.time).ms()
  claim every at, bellows in layout.bellows {
    air_after(bellows, heavy.reservoirs[at].air, heavy.reservoirs[at].demand, time)
      <= air_after(bellows, light.reservoirs[at].air, light.reservoirs[at].demand, time)
  } by {
    subset_asks_less(layout, at, passage.fewer.keys(), passage.more.keys())
    (lower, upper) = (heavy.reservoirs[at], light.reservoirs[at])
    time_keeps_order(bellows, lower.air, upper.air, upper.demand, lower.demand, time)
  }
}
