// How a battery fills. Energy is counted at the meter, in watt-quarters (one watt for a quarter of
// an hour), so what a van has drawn is just the sum of its settings, with nothing to round.

// These bounds are far beyond any depot. They keep the products below within an Int.
pub type Watts = Int where 0 <= it <= 100_000_000
pub type WattHours = Int where 0 <= it <= 10_000_000
pub type Efficiency = Int where 1 <= it <= 100

pub const quarters_per_hour = 4

// The watt-quarters that fill the largest battery at the lowest efficiency.
pub const max_draw = 4_000_000_000

// A battery takes `max_watts` until it holds `slows_at_wh`. From there, the power that it takes
// falls in a straight line to `watts_when_full`.
pub data Battery {
  capacity_wh: WattHours,
  start_wh: WattHours,
  slows_at_wh: WattHours,
  max_watts: Watts,
  watts_when_full: Watts,
  efficiency_percent: Efficiency,
} where start_wh <= capacity_wh and slows_at_wh <= capacity_wh and watts_when_full <= max_watts

// The watt-hours in the battery once it has drawn this many watt-quarters.
pub fn Battery.charge_after(self, drawn: Int) -> Int {
  claim if drawn >= 0 { result == @holds(drawn) }

  @start_wh + drawn * @efficiency_percent / (100 * quarters_per_hour)
}

// A watt-quarter is a quarter of a watt-hour, of which a percentage is stored.
pub spec fn Battery.holds(self, drawn: Int) -> Int {
  (400 * @start_wh + drawn * @efficiency_percent).floor_div(400)
}

// Whether the battery takes this much power while it holds `wh`.
pub spec fn Battery.accepts(self, watts: Int, wh: Int) -> Bool {
  watts <= @max_watts
    and (watts - @watts_when_full) * (@capacity_wh - @slows_at_wh)
      <= (@max_watts - @watts_when_full) * (@capacity_wh - wh)
}

// The fewest watt-quarters after which the battery holds `wh`.
pub fn Battery.draw_to_reach(self, wh: Int) -> Int {
  claim result >= 0 and @charge_after(result) >= wh
  claim result == 0 or @charge_after(result - 1) < wh

  if wh <= @start_wh { return 0 }
  ((wh - @start_wh) * 100 * quarters_per_hour).ceil_div(@efficiency_percent)
}

// A battery's charging curve, measured in the watt-quarters that it draws tonight.
pub data Curve {
  room: Int,       // what fills the battery
  slow_span: Int,  // the length of the slow part, which ends at `room`
  max_watts: Watts,
  watts_when_full: Watts,
} where 0 <= room <= max_draw and 0 <= slow_span <= max_draw and watts_when_full <= max_watts

pub fn Battery.curve(self) -> Curve {
  slow_wh = @capacity_wh - @slows_at_wh
  Curve {
    room: @draw_to_reach(@capacity_wh),
    slow_span: (slow_wh * 100 * quarters_per_hour).ceil_div(@efficiency_percent),
    max_watts: @max_watts,
    watts_when_full: @watts_when_full,
  }
}

spec fn Curve.allows(self, drawn: Int, watts: Int) -> Bool {
  left = @room - drawn - watts
  watts <= @max_watts
    and left >= 0
    and (watts - @watts_when_full) * @slow_span <= (@max_watts - @watts_when_full) * left
}

// The highest power that the battery takes for the whole of the next quarter hour. That's the
// curve's height where the quarter ends, so a plan never counts on power that the van would refuse.
pub fn Curve.intake(self, drawn: Int) -> Watts {
  claim result <= @max_watts
  claim result == 0 or drawn + result <= @room
  claim result == 0 or @allows(drawn, result)
  claim not @allows(drawn, result + 1)

  left = @room - drawn
  if left <= 0 { return 0 }
  fall = @max_watts - @watts_when_full
  if fall == 0 or left - @max_watts >= @slow_span { return min(@max_watts, left) }

  // This solves watts = watts_when_full + fall * (left - watts) / slow_span.
  slowed = (@watts_when_full * @slow_span + fall * left) / (@slow_span + fall)
  min(slowed, min(@max_watts, left))
}

// The highest power that the battery takes for a quarter hour, by the end of which it has `drawn`.
pub fn Curve.intake_ending_at(self, drawn: Int) -> Watts {
  require 0 <= drawn <= @room
  claim @allows(drawn - result, result) and not @allows(drawn - result - 1, result + 1)

  left = @room - drawn
  if left >= @slow_span { return @max_watts }
  @watts_when_full + (@max_watts - @watts_when_full) * left / @slow_span
}

// The most that the battery can have drawn, and still take `watts` for a whole quarter hour.
pub fn Curve.last_draw_taking(self, watts: Int) -> Int {
  require 0 < watts <= @max_watts

  if watts <= @watts_when_full { return @room - watts }
  fall = @max_watts - @watts_when_full
  @room - watts - ((watts - @watts_when_full) * @slow_span).ceil_div(fall)
}

// The most that the battery can have drawn by the end of a quarter hour at `watts` or more.
pub fn Curve.ceiling(self, watts: Watts) -> Int {
  if watts == 0 { return @room }
  if watts > @max_watts { 0 } else { @last_draw_taking(watts) + watts }
}

// On the slow part, the watts of intake that are lost for each watt-quarter drawn earlier.
pub fn Curve.slope(self) -> F64 {
  fall = @max_watts - @watts_when_full
  if fall == 0 { 0.0 } else { F64(fall) / F64(@slow_span + fall) }
}

// A quarter hour at `watts` doesn't overfill the battery, or ask more than it takes by the end.
// The curve is read a watt-hour lower, to allow for rounding.
pub spec fn Battery.can_take(self, drawn: Int, watts: Int) -> Bool {
  @holds(drawn + watts) <= @capacity_wh and @accepts(watts, @holds(drawn + watts) - 1)
}

// A quarter hour at `watts` fills the battery, or else one more watt would be refused. Here the
// curve is read two watt-hours higher.
pub spec fn Battery.takes_no_more(self, drawn: Int, watts: Int) -> Bool {
  @holds(drawn + watts) >= @capacity_wh or not @accepts(watts + 1, @holds(drawn + watts + 1) + 2)
}

pub proof fn intake_is_safe(battery: Battery, drawn: Size, watts: Watts) {
  require 0 < watts <= battery.curve().intake(drawn)
  claim battery.can_take(drawn, watts)

  // Even a full battery takes this much.
  if watts <= battery.watts_when_full { return }

  curve = battery.curve()
  less_is_allowed(curve, drawn, watts, curve.intake(drawn))
  stays_under_line(
    watts - battery.watts_when_full,
    battery.max_watts - battery.watts_when_full,
    SlowPart {
      span: curve.slow_span,
      left: curve.room - drawn - watts,
      unit: battery.efficiency_percent,
    },
    SlowPart {
      span: battery.capacity_wh - battery.slows_at_wh,
      left: battery.capacity_wh - battery.holds(drawn + watts) + 1,
      unit: 400,
    },
  )
}

pub proof fn intake_is_the_most(battery: Battery, drawn: Size, watts: Watts) {
  require watts == battery.curve().intake(drawn)
  claim battery.takes_no_more(drawn, watts)

  curve = battery.curve()
  stays_under_line(
    watts + 1 - battery.watts_when_full,
    battery.max_watts - battery.watts_when_full,
    SlowPart {
      span: battery.capacity_wh - battery.slows_at_wh + 1,
      left: battery.capacity_wh - battery.holds(drawn + watts + 1) - 1,
      unit: 400,
    },
    SlowPart {
      span: curve.slow_span,
      left: curve.room - drawn - watts - 1,
      unit: battery.efficiency_percent,
    },
  )
}

proof fn less_is_allowed(curve: Curve, drawn: Int, less: Int, more: Int) {
  require less <= more, curve.allows(drawn, more)
  claim curve.allows(drawn, less)
}

// The length of a curve's slow part and how much is left to fill, in units of the size `unit`.
spec data SlowPart { span: Int, left: Int, unit: Int }

// A power that's under the falling line stays there if the slow part is shorter, or more is left.
proof fn stays_under_line(height: Int, fall: Int, from: SlowPart, to: SlowPart) {
  require fall >= 0, from.unit > 0, to.unit > 0
  require to.span * to.unit <= from.span * from.unit, from.left * from.unit <= to.left * to.unit
  claim if height >= 0 and height * from.span <= fall * from.left {
    height * to.span <= fall * to.left
  }
}
