// Shares the site's power among vans whose plugs are already chosen.
//
// This is a minimum-cost flow by augmenting paths. A van takes power in the cheapest quarter that
// it can reach, either directly or by moving other vans out of a full quarter, which costs them no
// charge. The library's flows don't fit, since a battery's limit in one quarter depends on what it
// drew before. The result is the best there is unless a battery slows down, and close to it then.
// Chargers' minimums make it a packing problem, where a path can miss what the search later finds.
import ./battery { Watts }
import ./depot { Depot, Rating }
import ./load { Leeway, Load, Margin }

pub type Allocation {
  pub readonly loads: List<Load>,      // for each van
  pub readonly spare: List<Watts>,     // for each quarter
  pub readonly paths_sought: Int = 0,  // a measure of the work done so far
  has_minimums: Bool,
}

// Starts with no van plugged in.
pub fn Allocation.new(depot: Depot) -> Allocation {
  Allocation {
    loads: depot.vans.map(
      van => Load.new(van.battery.curve(), List.filled(depot.quarters.size, Rating {}))
    ),
    spare: List.filled_by(depot.quarters.size, quarter => depot.headroom(quarter)),
    has_minimums: depot.has_minimums(),
  }
}

// Takes back all of a van's power, and says which charger ratings it has from now on.
pub fn Allocation.replug(edit self, van: Int, ratings: [Rating]) {
  @change_load(van, load => load = Load.new(load.curve, ratings))
}

// Has a van draw this much more in each quarter. The site has to have that to spare.
pub fn Allocation.add(edit self, van: Int, settings: [Watts]) {
  @change_load(van, load => {
    for quarter, watts in settings { load.add(quarter, watts) }
  })
}

// Takes back the reserves, the latest quarters first, even where that stops a charger.
pub fn Allocation.turn_down_to_routes(edit self, depot: Depot) {
  for position, van in depot.vans {
    @change_load(position, load => load.turn_down_latest_first(van.route_draw()))
  }
}

// Takes back as much of the reserves as it can with each charger that has a minimum still running.
pub fn Allocation.turn_down_to_routes_without_stopping(edit self, depot: Depot) {
  for position, van in depot.vans {
    @change_load(position, load => load.turn_down_without_stopping(van.route_draw()))
  }
}

// Takes back what the vans draw beyond their routes and reserves, the dearest quarters first.
pub fn Allocation.turn_down_to_goals(edit self, depot: Depot, prices: [Int]) {
  for position, van in depot.vans {
    @change_load(position, load => load.turn_down_dearest_first(van.goal_draw(), prices))
  }
}

fn Allocation.change_load(edit self, van: Int, change: fn(edit Load)) {
  edit load = @loads[van]
  for quarter, slot in load.slots { @spare[quarter] += slot.watts }
  change(edit load)
  for quarter, slot in load.slots { @spare[quarter] -= slot.watts }
}

// The watts for each quarter and van.
pub fn Allocation.settings(self) -> List<List<Watts>> {
  List.filled_by(@spare.size, quarter => @loads.map(load => load.slots[quarter].watts))
}

// How a path reaches a quarter: the van being charged draws there, or `shift` moves another van in.
data Reach { leeway: Leeway, margin: Margin, shift: Shift? }
data Shift { van: Int, from: Int }
data Move { shift: Shift, to: Int, watts: Int }

// Brings a van as near as it can to `target` watt-quarters. No other van's total changes.
// It only goes beyond `target` where a minimum forces that.
pub fn Allocation.charge(edit self, van: Int, target: Int, prices: [Int]) {
  while @loads[van].drawn < target {
    if @take_path(van, target, prices, may_switch: true) { continue }

    // A path that dead-ends at a minimum can use up a van or a quarter that another path needs.
    if not (@has_minimums and @take_path(van, target, prices, may_switch: false)) { return }
  }
}

// Charges a van as if the site had `held` watts less to spare in each quarter.
pub fn Allocation.charge_holding_back(
  edit self,
  held: [Watts],
  van: Int,
  target: Int,
  prices: [Int],
) {
  for quarter, watts in held { @spare[quarter] -= watts }
  @charge(van, target, prices)
  for quarter, watts in held { @spare[quarter] += watts }
}

// `may_switch` lets the path start or stop a charger that has a minimum. Returns false if there's
// no path.
fn Allocation.take_path(edit self, van: Int, target: Int, prices: [Int], may_switch: Bool) -> Bool {
  @paths_sought += 1
  reaches = @explore(van, prices, may_switch)
  end = @cheapest_end(reaches, prices) else return false
  @augment(van, target, prices, reaches, end)
  true
}

// Brings a van to `target` at the cost of others, which keep their `floors`, and returns those that
// gave way. If even that isn't enough, every van keeps what it has.
pub fn Allocation.preempt(
  edit self,
  van: Int,
  target: Int,
  floors: [Int],
  prices: [Int],
) -> List<Int> {
  var trial = copy self, donors = List<Int>()
  while trial.loads[van].drawn < target {
    // Taking from the largest first disturbs the fewest vans. A minimum can keep one that has given
    // way above its floor.
    rivals = trial.rivals(van, prices)
      .filter(rival => trial.loads[rival].drawn > floors[rival] and not donors.has(rival))
    donor = rivals.max_by(rival => trial.loads[rival].drawn - floors[rival]) else {
      @paths_sought = trial.paths_sought
      return []
    }

    trial.change_load(donor, load => load.turn_down_latest_first(floors[donor]))
    trial.charge(van, target, prices)
    donors.push(donor)
  }

  self = trial
  donors
}

pub fn Allocation.switch_off(edit self, van: Int, quarter: Int) {
  @change_load(van, load => load.add(quarter, -load.slots[quarter].watts))
}

// Starts a van's charger at its minimum, and returns those of the `rivals` that gave way for it.
// They come down to their own minimums in turn, and then stop, until there's room. The quarter has
// to be one of the van's openings, and the building has to leave that much.
pub fn Allocation.switch_on(
  edit self,
  van: Int,
  quarter: Int,
  rivals: [Int],
  target: Int,
  prices: [Int],
) -> List<Int> {
  min_watts = @loads[van].ratings[quarter].min_watts
  var donors = List<Int>()
  for may_stop in [false, true] {
    for rival in rivals {
      lacking = min_watts - @spare[quarter]
      if lacking <= 0 { break }
      watts = @loads[rival].slots[quarter].watts
      cut = if may_stop {
        watts
      } else {
        min(lacking, watts - @loads[rival].ratings[quarter].min_watts)
      }

      if cut <= 0 { continue }
      @change_load(rival, load => load.add(quarter, -cut))
      donors.push_unique(rival)
    }
  }

  @change_load(van, load => load.raise(quarter, min_watts, target, prices))
  donors
}

// The other vans that draw power in a quarter where this one could use it.
fn Allocation.rivals(edit self, van: Int, prices: [Int]) -> List<Int> {
  @paths_sought += 1
  reaches = @explore(van, prices, may_switch: true)
  quarters =
    List.filled_by(reaches.size, quarter => quarter).filter(quarter => reaches[quarter] is not none)
  List.filled_by(@loads.size, other => other).filter(other => {
    other != van and quarters.any(quarter => @loads[other].slots[quarter].watts > 0)
  })
}

// Searches breadth first. Each van is on a path at most once, so its shifts can't interfere.
fn Allocation.explore(self, van: Int, prices: [Int], may_switch: Bool) -> List<Reach?> {
  var reaches: List<Reach?> = List.filled(@spare.size, none)
  var waiting = Deque<Int>(), is_used = List.filled(@loads.size, false)
  is_used[van] = true
  @loads[van].each_opening(prices, (quarter, leeway, margin) => {
    if leeway.needs_a_switch() and not may_switch { return }
    reaches[quarter] = Reach { leeway, margin, shift: none }
    if leeway.least > @spare[quarter] { waiting.push_back(quarter) }
  })

  while waiting.pop_front() is some(from) {
    reach = reaches[from] else panic("a waiting quarter has been reached")
    lacking = reach.leeway.least - @spare[from]
    for other, load in @loads {
      if is_used[other] or load.slots[from].watts == 0 { continue }
      if not may_switch and load.slots[from].watts == load.ratings[from].min_watts { continue }
      is_used[other] = true
      load.each_shift(from, (to, room) => {
        if reaches[to] is not none { return }
        leeway = load.shift_leeway(from, to, lacking, room) else return
        if leeway.needs_a_switch() and not may_switch { return }
        reaches[to] = Reach { ..reach, leeway, shift: Shift { van: other, from } }
        if leeway.least > @spare[to] { waiting.push_back(to) }
      })
    }
  }

  reaches
}

// The earliest wins a tie, which leaves time in hand if something goes wrong in the night.
fn Allocation.cheapest_end(self, reaches: [Reach?], prices: [Int]) -> Int? {
  var best: Int? = none
  var best_price = F64.infinity()
  for quarter, found in reaches {
    reach = found else continue
    if @spare[quarter] < reach.leeway.least { continue }
    price = reach.margin.net_price(prices[quarter])
    if best is none or price < best_price {
      best = quarter
      best_price = price
    }
  }

  best
}

fn Allocation.augment(
  edit self,
  van: Int,
  target: Int,
  prices: [Int],
  reaches: [Reach?],
  end: Int,
) {
  var moves = List<Move>(), start = end, most: Int = @spare[end]
  var reach = reaches[end] else panic("a path's end has been reached")
  while reach.shift is some(shift) {
    moves.push(Move { shift, to: start, watts: reach.leeway.least })
    most = min(most, reach.leeway.most) + @spare[shift.from]
    start = shift.from
    reach = reaches[start] else panic("each step of a path has been reached")
  }

  wanted = @loads[van].watts_to_reach(target, start, min(most, reach.leeway.most))
  watts = max(wanted, reach.leeway.least)

  // Each move frees what the step before it lacks, or more if a minimum forces that.
  var arriving = watts
  for edit move in reverse moves {
    move.watts = max(move.watts, arriving - @spare[move.shift.from])
    arriving = move.watts
  }

  for move in moves {
    @change_load(move.shift.van, load => load.shift(move.shift.from, move.to, move.watts))
  }

  @change_load(van, load => load.raise(start, watts, target, prices))
}
