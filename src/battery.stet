// How a battery fills. Energy is counted at the meter, in watt-quarters (one watt for a quarter of
// an hour), so what a van has drawn is just the sum of its settings, with nothing to round.

// These bounds are far beyond any depot. They keep the products below within an Int.
pub type Watts = Int where 0 <= it <= 100_000_000
pub type WattHours = Int where 0 <= it <= 10_000_000
pub type Efficiency = Int where 1 <= it <= 100

pub const quarters_per_hour = 4

// A battery takes `max_watts` until it holds `slows_at_wh`. From there, the power that it takes
// falls in a straight line to `watts_when_full`.
pub data Battery {
  capacity_wh: WattHours,
  start_wh: WattHours,
  slows_at_wh: WattHours,
  max_watts: Watts,
  watts_when_full: Watts,
  efficiency_percent: Efficiency,
} where start_wh <= capacity_wh and slows_at_wh <= capacity_wh and watts_when_full <= max_watts

// The watt-hours in the battery once it has drawn this many watt-quarters.
pub fn Battery.charge_after(self, drawn: Int) -> Int {
  @start_wh + drawn * @efficiency_percent / (100 * quarters_per_hour)
}

// The fewest watt-quarters after which the battery holds `wh`.
pub fn Battery.draw_to_reach(self, wh: Int) -> Int {
  claim result >= 0 and @charge_after(result) >= wh
  claim result == 0 or @charge_after(result - 1) < wh

  if wh <= @start_wh { return 0 }
  ((wh - @start_wh) * 100 * quarters_per_hour).ceil_div(@efficiency_percent)
}

// A battery's charging curve, measured in the watt-quarters that it draws tonight.
pub data Curve {
  room: Int,       // what fills the battery
  slow_span: Int,  // the length of the slow part, which ends at `room`
  max_watts: Watts,
  watts_when_full: Watts,
} where room >= 0 and slow_span >= 0 and watts_when_full <= max_watts

pub fn Battery.curve(self) -> Curve {
  slow_wh = @capacity_wh - @slows_at_wh
  Curve {
    room: @draw_to_reach(@capacity_wh),
    slow_span: (slow_wh * 100 * quarters_per_hour).ceil_div(@efficiency_percent),
    max_watts: @max_watts,
    watts_when_full: @watts_when_full,
  }
}

// The highest power that the battery takes for the whole of the next quarter hour. That's the
// curve's height where the quarter ends, so a plan never counts on power that the van would refuse.
pub fn Curve.intake(self, drawn: Int) -> Watts {
  claim result <= @max_watts
  claim result == 0 or drawn + result <= @room

  left = @room - drawn
  if left <= 0 { return 0 }
  fall = @max_watts - @watts_when_full
  if fall == 0 or left - @max_watts >= @slow_span { return min(@max_watts, left) }

  // This solves watts = watts_when_full + fall * (left - watts) / slow_span.
  slowed = (@watts_when_full * @slow_span + fall * left) / (@slow_span + fall)
  min(slowed, min(@max_watts, left))
}

// The most that the battery can have drawn, and still take `watts` for a whole quarter hour.
pub fn Curve.last_draw_taking(self, watts: Int) -> Int {
  require 0 < watts <= @max_watts

  if watts <= @watts_when_full { return @room - watts }
  fall = @max_watts - @watts_when_full
  @room - watts - ((watts - @watts_when_full) * @slow_span).ceil_div(fall)
}

// On the slow part, the watts of intake that are lost for each watt-quarter drawn earlier.
pub fn Curve.slope(self) -> F64 {
  fall = @max_watts - @watts_when_full
  if fall == 0 { 0.0 } else { F64(fall) / F64(@slow_span + fall) }
}
