// One van's draw through the night while it's being planned, and how far that could be changed. An
// opening is a quarter in which the van could draw more.
import ./battery { Curve, Watts }
import ./depot { Rating }

// Each list has an item for each quarter. No slot is above 0 W and below its charger's minimum.
pub type Load {
  pub readonly curve: Curve,
  pub readonly ratings: Frozen<List<Rating>>,  // its charger's rating, or 0 where it can't charge
  pub readonly slots: List<Slot>,
  pub readonly drawn: Int = 0,
  has_minimum: Bool,
}

pub data Slot {
  watts: Watts = 0,
  room: Int = 0,  // how many more watts the van could take here
  room_to_delay: Int = 0,  // how many more, if it drew that much less earlier
  slack: Int = 0,  // how much more it could draw earlier, before the battery would refuse `watts`
}

pub fn Load.new(curve: Curve, take ratings: List<Rating>) -> Load {
  has_minimum = ratings.any(rating => rating.min_watts > 0)
  var load = Load {
    curve,
    slots: List.filled(ratings.size, Slot {}),
    ratings: Frozen.of(ratings),
    has_minimum,
  }

  load.refresh()
  load
}

// Draws more in one quarter. The battery is then fuller, so later quarters may be turned down.
pub fn Load.add(edit self, quarter: Int, watts: Int) {
  @slots[quarter].watts += watts
  @refresh()
}

pub fn Load.shift(edit self, from: Int, to: Int, watts: Int) {
  @slots[from].watts -= watts
  @add(to, watts)
}

// Draws more in one of its openings. A minimum can take the van past `target`, or leave its battery
// too full for a quarter that it draws in, and then other quarters are turned down to make up.
pub fn Load.raise(edit self, quarter: Int, watts: Int, target: Int, prices: [Int]) {
  @slots[quarter].watts += watts
  if @has_minimum {
    while @outcome(@slots.size).overfull_at is some(at) {
      @turn_down_before(at + 1, Int.max_value(), prices)
    }

    @turn_down_before(@slots.size, target, prices)
  }

  @refresh()
}

// Comes down to `total`, or as little more as the minimums allow, and may stop the charger in some
// quarters. The dearest go first, and of those at one price, the latest.
pub fn Load.turn_down_dearest_first(edit self, total: Int, prices: [Int]) {
  @turn_down_before(@slots.size, total, prices)
  @refresh()
}

// Comes down to `total`, or as little more as the minimums allow, whatever the prices.
pub fn Load.turn_down_latest_first(edit self, total: Int) {
  @turn_down_dearest_first(total, List.filled(@slots.size, 0))
}

// Comes down toward `total`, the latest quarters first, but never stops a charger that has a
// minimum. So the van may be left well above `total`.
pub fn Load.turn_down_without_stopping(edit self, total: Int) {
  var surplus = max(@drawn - total, 0)
  for quarter, edit slot in reverse @slots {
    if slot.watts == 0 { continue }
    cut = min(surplus, slot.watts - @ratings[quarter].min_watts)
    slot.watts -= cut
    surplus -= cut
  }

  @refresh()
}

// Turns down the quarters before `end`, as far as they still give `total`, or all that the battery
// would take of them. The dearest go first, and of those at one price, the latest.
fn Load.turn_down_before(edit self, end: Int, total: Int, prices: [Int]) {
  start = @outcome(end)
  exact = Outcome { drawn: min(total, start.drawn) }
  if start == exact { return }
  quarters = List.filled_by(end, quarter => quarter).filter(quarter => @slots[quarter].watts > 0)
  for quarter in quarters.sorted_by(quarter => (-prices[quarter], -quarter)) {
    @turn_down_quarter(quarter, end, exact.drawn)
    if @outcome(end) == exact { return }
  }
}

// Gives a quarter the lowest setting with which those before `end` still give `total`.
fn Load.turn_down_quarter(edit self, quarter: Int, end: Int, total: Int) {
  var low: Int = @ratings[quarter].min_watts, high: Int = @slots[quarter].watts
  @slots[quarter].watts = 0
  if @outcome(end).drawn >= total { return }
  while low < high {
    middle = (low + high) / 2
    @slots[quarter].watts = middle
    if @outcome(end).drawn >= total { high = middle } else { low = middle + 1 }
  }

  @slots[quarter].watts = high
}

// `overfull_at` is the first quarter that would take the battery past its ceiling.
data Outcome { drawn: Int, overfull_at: Int? = none }

// What the battery would take of the settings before `end`. One that it slows down for is simply
// lowered, but no further than its minimum.
fn Load.outcome(self, end: Int) -> Outcome {
  when_full = @curve.intake_ending_at(@curve.room)
  var drawn = 0, overfull_at: Int? = none
  for quarter, slot in @slots[..end] {
    if slot.watts == 0 { continue }
    min_watts = @ratings[quarter].min_watts
    asked = drawn + min(slot.watts, max(@curve.intake(drawn), max(min_watts, when_full)))
    ceiling = @curve.ceiling(min_watts)
    if asked > ceiling and overfull_at is none { overfull_at = quarter }
    drawn = max(drawn, min(asked, ceiling))
  }

  Outcome { drawn, overfull_at }
}

fn Load.refresh(edit self) {
  var drawn = 0
  for quarter, rating in @ratings {
    intake = if rating.max_watts == 0 { 0 } else { @curve.intake(drawn) }
    edit slot = @slots[quarter]
    slot.watts = min(slot.watts, intake)
    slot.room = min(rating.max_watts, intake) - slot.watts
    slot.slack = if slot.watts == 0 {
      Int.max_value()
    } else if slot.watts == intake and intake < @curve.max_watts {
      0  // Rounding leaves a few watts of slack, which would only clutter the settings.
    } else {
      @curve.last_draw_taking(slot.watts) - drawn
    }

    drawn += slot.watts
    if rating.max_watts > 0 {
      slot.room_to_delay = min(rating.max_watts, @curve.intake_ending_at(drawn)) - slot.watts
    }
  }

  @drawn = drawn
}

// The lowest price that the van pays on a charger that has a minimum.
pub fn Load.lowest_forced_price(self, prices: [Int]) -> Int? {
  List
    .filled_by(@slots.size, quarter => quarter)
    .filter(quarter => @slots[quarter].watts > 0 and @ratings[quarter].min_watts > 0)
    .map(quarter => prices[quarter])
    .min()
}

// The fewest extra watts in `quarter` that bring the van to `target`, or `most` if that's too few.
pub fn Load.watts_to_reach(self, target: Int, quarter: Int, most: Int) -> Int {
  var low = target - @drawn, high = most
  if low >= most { return most }
  if @drawn_with(quarter, low) >= target { return low }
  while low < high {
    middle = (low + high) / 2
    if @drawn_with(quarter, middle) >= target { high = middle } else { low = middle + 1 }
  }

  high
}

fn Load.drawn_with(self, raised: Int, extra: Int) -> Int {
  var drawn = @slots[..raised + 1].sum(slot => slot.watts) + extra
  for slot in @slots[raised + 1..] {
    if slot.watts > 0 { drawn += min(slot.watts, @curve.intake(drawn)) }
  }

  drawn
}

// What one more watt in a quarter does once later quarters have been turned down: the battery ends
// up with `kept` of it, and the rest, which is no longer drawn later, saves `refund`.
pub data Margin { kept: F64 = 1.0, refund: F64 = 0.0 }

// The price of what the battery keeps. It's rounded so that equal prices still tie.
pub fn Margin.net_price(self, price: Int) -> F64 {
  if @kept > 0.0 { ((F64(price) - @refund) / @kept).round() } else { F64.max_value() }
}

// A change to a setting of at least `least` watts, and at most `most`.
pub data Leeway { least: Watts, most: Watts }

// A charger that keeps running can change by a single watt, as can one with no minimum. So only
// starting or stopping a charger that has one, at this step of a path or an earlier one, can force
// a larger change.
pub fn Leeway.needs_a_switch(self) -> Bool { @least > 1 }

// A charger that's off has to start at its minimum.
fn Load.least_rise(self, quarter: Int) -> Int {
  if @slots[quarter].watts == 0 { max(@ratings[quarter].min_watts, 1) } else { 1 }
}

// Visits each quarter in which the van could draw more, from the last to the first.
pub fn Load.each_opening(self, prices: [Int], visit: fn(Int, Leeway, Margin)) {
  slope = @curve.slope()
  is_open: List<Bool> = if @has_minimum { @openings() } else { [] }
  var margin = Margin {}
  for quarter, slot in reverse @slots {
    if not @has_minimum {
      if slot.room > 0 { visit(quarter, Leeway { least: 1, most: slot.room }, margin) }
    } else if is_open[quarter] {
      least = @least_rise(quarter)
      visit(quarter, Leeway { least, most: max(least, slot.room) }, margin)
    }

    if slot.slack == 0 {
      margin.kept *= 1.0 - slope
      margin.refund = slope * F64(prices[quarter]) + (1.0 - slope) * margin.refund
    }
  }
}

// For each quarter, whether `raise` could give the van more there. That quarter, and each later one
// that it draws in, has to end below the ceiling that its minimum puts on the battery.
pub fn Load.openings(self) -> List<Bool> {
  var is_open = @slots.map(slot => slot.room > 0)

  // `lowest` is what the van would have drawn with each of its quarters turned down to the minimum.
  // The gaps are how far it and `drawn` are from the nearest ceiling.
  var drawn = @drawn, lowest = 0, later_gap = Int.max_value(), later_lowest_gap = Int.max_value()
  for quarter, slot in @slots {
    if slot.watts > 0 { lowest += @ratings[quarter].min_watts }
  }

  for quarter, slot in reverse @slots {
    min_watts = @ratings[quarter].min_watts
    ceiling = @curve.ceiling(min_watts)
    gap = min(later_gap, ceiling - drawn)
    lowest_gap = min(later_lowest_gap, ceiling - lowest)
    if slot.watts == 0 and min_watts > 0 { is_open[quarter] = lowest_gap >= min_watts }
    if gap <= 0 { is_open[quarter] = false }
    if slot.watts == 0 { continue }
    later_gap = gap
    later_lowest_gap = lowest_gap
    drawn -= slot.watts
    lowest -= min_watts
  }

  is_open
}

// Visits each quarter that the van could move power to with no loss of charge, and says how much.
pub fn Load.each_shift(self, from: Int, visit: fn(Int, Int)) {
  var most: Int = @slots[from].watts
  for to in from + 1..@slots.size {
    if @slots[to].room_to_delay > 0 { visit(to, min(most, @slots[to].room_to_delay)) }
  }

  for to in reverse 0..from {
    if @slots[to].room > 0 { visit(to, min(most, @slots[to].room)) }
    most = min(most, @slots[to].slack)
    if most == 0 { return }
  }
}

// What the minimums leave of a shift of up to `room` watts, if it has to free `lacking`. The
// quarter that the power comes from keeps its minimum, or else gives up all that it has.
pub fn Load.shift_leeway(self, from: Int, to: Int, lacking: Int, room: Int) -> Leeway? {
  watts = @slots[from].watts
  least = max(lacking, @least_rise(to))
  most = min(room, watts - @ratings[from].min_watts)
  if least <= most { return Leeway { least, most } }
  if least <= watts <= room { Leeway { least: watts, most: watts } } else { none }
}
