// One van's draw through the night while it's being planned, and how far that could be changed.
import ./battery { Curve, Watts }

// Each list has an item for each quarter.
pub type Load {
  pub readonly curve: Curve,
  pub readonly ratings: List<Watts>,  // its charger's rating, or 0 where it can't charge
  pub readonly slots: List<Slot>,
  pub readonly drawn: Int = 0,
}

pub data Slot {
  watts: Watts = 0,
  room: Int = 0,  // how many more watts the van could take here
  room_to_delay: Int = 0,  // the same, if it drew that much less earlier
  slack: Int = 0,  // how much more it could draw earlier, before the battery would refuse `watts`
}

pub fn Load.new(curve: Curve, take ratings: List<Watts>) -> Load {
  var load = Load { curve, slots: List.filled(ratings.size, Slot {}), ratings }
  load.refresh()
  load
}

// Draws more in one quarter. The battery is then fuller, so later quarters may be turned down.
pub fn Load.add(edit self, quarter: Int, watts: Int) {
  @slots[quarter].watts += watts
  @refresh()
}

pub fn Load.shift(edit self, from: Int, to: Int, watts: Int) {
  @slots[from].watts -= watts
  @add(to, watts)
}

// Stops drawing once it has `total`.
pub fn Load.cut_back(edit self, total: Int) {
  var left = total
  for edit slot in @slots {
    slot.watts = min(slot.watts, left)
    left -= slot.watts
  }

  @refresh()
}

fn Load.refresh(edit self) {
  var drawn = 0
  for quarter, rating in @ratings {
    intake = if rating == 0 { 0 } else { @curve.intake(drawn) }
    edit slot = @slots[quarter]
    slot.watts = min(slot.watts, intake)
    slot.room = min(rating, intake) - slot.watts
    slot.slack = if slot.watts == 0 {
      Int.max_value()
    } else if slot.watts == intake and intake < @curve.max_watts {
      0  // Rounding leaves a few watts of slack, which would only clutter the settings.
    } else {
      @curve.last_draw_taking(slot.watts) - drawn
    }

    drawn += slot.watts
    if rating > 0 {
      slot.room_to_delay = min(rating, @curve.intake_ending_at(drawn)) - slot.watts
    }
  }

  @drawn = drawn
}

// The fewest extra watts in `quarter` that bring the van to `target`, or `most` if that's too few.
pub fn Load.watts_to_reach(self, target: Int, quarter: Int, most: Int) -> Int {
  var low = target - @drawn, high = most
  if low >= most { return most }
  if @drawn_with(quarter, low) >= target { return low }
  while low < high {
    middle = (low + high) / 2
    if @drawn_with(quarter, middle) >= target { high = middle } else { low = middle + 1 }
  }

  high
}

fn Load.drawn_with(self, raised: Int, extra: Int) -> Int {
  var drawn = @slots[..raised + 1].sum(slot => slot.watts) + extra
  for slot in @slots[raised + 1..] {
    if slot.watts > 0 { drawn += min(slot.watts, @curve.intake(drawn)) }
  }

  drawn
}

// What one more watt in a quarter does once later quarters have been turned down: the battery ends
// up with `kept` of it, and the rest, which is no longer drawn later, saves `refund`.
pub data Margin { kept: F64 = 1.0, refund: F64 = 0.0 }

// The price of what the battery keeps. It's rounded so that equal prices still tie.
pub fn Margin.net_price(self, price: Int) -> F64 {
  if @kept > 0.0 { ((F64(price) - @refund) / @kept).round() } else { F64.max_value() }
}

// Visits each quarter in which the van could draw more, from the last to the first.
pub fn Load.each_opening(self, prices: [Int], visit: fn(Int, Margin)) {
  slope = @curve.slope()
  var margin = Margin {}
  for quarter, slot in reverse @slots {
    if slot.room > 0 { visit(quarter, margin) }
    if slot.slack == 0 {
      margin.kept *= 1.0 - slope
      margin.refund = slope * F64(prices[quarter]) + (1.0 - slope) * margin.refund
    }
  }
}

// Visits each quarter that the van could move power to with no loss of charge, and says how much.
pub fn Load.each_shift(self, from: Int, visit: fn(Int, Int)) {
  var most: Int = @slots[from].watts
  for to in from + 1..@slots.size {
    if @slots[to].room_to_delay > 0 { visit(to, min(most, @slots[to].room_to_delay)) }
  }

  for to in reverse 0..from {
    if @slots[to].room > 0 { visit(to, min(most, @slots[to].room)) }
    most = min(most, @slots[to].slack)
    if most == 0 { return }
  }
}
