// The depot on one night. Time is counted in quarter hours from the start of the plan, and vans and
// chargers are known by their positions. Prices are left out on purpose, so that code which is only
// given a Depot can't be swayed by them.
import ./battery { Battery, Watts }

// The quarters from `start` up to, but not including, `end`.
pub data Span { start: Int, end: Int }

pub fn Span.has(self, quarter: Int) -> Bool { @start <= quarter < @end }

pub data Van {
  name: Text,
  battery: Battery,
  route_wh: Int,
  reserve_wh: Int = 0,  // wanted on top of the route, but never at the cost of any van's route
  has_priority: Bool = false,  // for its route, but not its reserve
  parked: Span,  // the quarters that it may spend any part of at the depot, and can hold a plug in
  chargeable: Span,  // the quarters that it surely spends all of there
  is_already_back: Bool = false,  // it returned before a replan's start, and its driver has gone
}

// Its driver is there to plug it in.
pub fn Van.returns_in(self, quarter: Int) -> Bool {
  @parked.start == quarter and not @is_already_back
}

// The van may or may not be back as this quarter starts, because its time of return comes twice.
pub fn Van.is_awaited(self, quarter: Int) -> Bool { @parked.start < quarter < @chargeable.start }

pub fn Van.is_short(self, drawn: Int) -> Bool { @battery.charge_after(drawn) < @route_wh }

// A van whose route is beyond its battery is still short when it's full, but more power won't help.
pub fn Van.needs_more(self, drawn: Int) -> Bool {
  claim if drawn >= 0 { result == (drawn < @route_draw()) }

  @is_short(drawn) and @battery.charge_after(drawn) < @battery.capacity_wh
}

// The watt-quarters that cover the route, or that fill the battery if it's too small for that.
pub fn Van.route_draw(self) -> Int { @battery.draw_to_reach(min(@route_wh, @battery.capacity_wh)) }

// A van's goal is its route and its reserve together. These watt-quarters cover that, or else fill
// the battery.
pub fn Van.goal_draw(self) -> Int {
  claim @battery.holds(result) >= min(@route_wh + @reserve_wh, @battery.capacity_wh)
  claim every less in 0..result { @battery.holds(less) < @route_wh + @reserve_wh }

  @battery.draw_to_reach(min(@route_wh + @reserve_wh, @battery.capacity_wh))
}

pub data Charger {
  name: Text,
  max_watts: Watts,
  min_watts: Watts = 0,      // it stops if it's set to less
  outages: List<Span> = [],  // the quarters that it may be out of service for any part of
  first_van: Size? = none,   // the van that a replan finds on it
}

pub fn Charger.is_out(self, quarter: Int) -> Bool { @outages.any(outage => outage.has(quarter)) }

// The most that the charger can give in this quarter.
pub fn Charger.max_watts_in(self, quarter: Int) -> Watts {
  claim if any outage in @outages { outage.start <= quarter < outage.end } {
    result == 0
  } else {
    result == @max_watts
  }

  if @is_out(quarter) { 0 } else { @max_watts }
}

// A charger can be set to 0 W, or to anything from `min_watts` to `max_watts`.
pub data Rating { min_watts: Watts = 0, max_watts: Watts = 0 }

// A charger that's out of service can only be set to 0 W.
pub fn Charger.rating_in(self, quarter: Int) -> Rating {
  if @is_out(quarter) { Rating {} } else { Rating { min_watts: @min_watts, max_watts: @max_watts } }
}

// The highest setting, up to `watts`, for a charger that stops below `min_watts`.
pub fn runnable(watts: Watts, min_watts: Watts) -> Watts {
  if watts < min_watts { 0 } else { watts }
}

pub data Attendant { max_changes: Size, max_changes_per_quarter: Size }

pub data Quarter { building_watts: Watts, is_attended: Bool }

pub data Depot {
  limit_watts: Watts,
  quarters: List<Quarter>,
  chargers: List<Charger>,
  vans: List<Van>,
  attendant: Attendant,
} where quarters.all(quarter => quarter.building_watts <= limit_watts)

// Whether a van is already back as the plan starts, or a charger is out of service.
pub fn Depot.is_disrupted(self) -> Bool {
  @vans.any(van => van.is_already_back) or @chargers.any(charger => not charger.outages.is_empty())
}

pub fn Depot.has_minimums(self) -> Bool { @chargers.any(charger => charger.min_watts > 0) }

pub fn Depot.without_reserves(self) -> Depot {
  Depot { ..self, vans: @vans.map(van => Van { ..van, reserve_wh: 0 }) }
}

// How much of what a van has drawn another plan has to match. A minimum can force it beyond its
// route and reserve, and that part needn't be kept.
pub fn Depot.worth_keeping(self, van: Int, drawn: Int) -> Int {
  claim result == drawn or (@has_minimums() and @vans[van].goal_draw() == result < drawn)

  if @has_minimums() { min(drawn, @vans[van].goal_draw()) } else { drawn }
}

// Whether some van that needed more `before` has now drawn more.
pub fn Depot.helps_a_route(self, drawn: [Int], before: [Int]) -> Bool {
  for position, van in @vans {
    if before[position] < van.route_draw() and drawn[position] > before[position] { return true }
  }

  false
}

// The power that the building leaves for the chargers.
pub fn Depot.headroom(self, quarter: Int) -> Watts {
  @limit_watts - @quarters[quarter].building_watts
}
