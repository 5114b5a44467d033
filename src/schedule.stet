// Turns proposed settings into a schedule, by playing the night through a quarter hour at a time.
// Whatever is proposed, the schedule keeps to the limits of the site, the chargers and the
// batteries.
import ./battery { Watts }
import ./depot { Depot, runnable }
import ./plugs { Plugs }

// One quarter hour, with an item in each list for each van. `drawn` is as the quarter starts.
pub data Step { drawn: List<Int>, watts: List<Watts> }

// `drawn` is each van's total for the night.
pub data Schedule { plugs: Plugs, steps: List<Step>, drawn: List<Int> }

// The most that a van's charger and battery allow in a quarter.
fn van_limit(depot: Depot, plugs: Plugs, quarter: Int, van: Size, drawn: Int) -> Watts {
  claim if depot.vans[van].chargeable.has(quarter) and plugs.vans[quarter].has(van) {
    any charger, holder in plugs.vans[quarter] {
      holder == van
        and charger < depot.chargers.size
        and result == min(
          depot.chargers[charger].max_watts_in(quarter),
          depot.vans[van].battery.curve().intake(drawn),
        )
    }
  } else {
    result == 0
  }

  if not depot.vans[van].chargeable.has(quarter) { return 0 }
  charger = plugs.vans[quarter].find(van) else return 0
  min(depot.chargers[charger].max_watts_in(quarter), depot.vans[van].battery.curve().intake(drawn))
}

// The least that a van's charger can run at, or 0 if it isn't on one.
fn van_minimum(depot: Depot, plugs: Plugs, quarter: Int, van: Size) -> Watts {
  claim if plugs.vans[quarter].has(van) {
    any charger, holder in plugs.vans[quarter] {
      holder == van
        and charger < depot.chargers.size
        and result == depot.chargers[charger].min_watts
    }
  } else {
    result == 0
  }

  charger = plugs.vans[quarter].find(van) else return 0
  depot.chargers[charger].min_watts
}

// Gives each van what was proposed for it, and then gives the urgent ones all that's left.
fn share(
  headroom: Watts,
  minimums: [Watts],
  limits: [Watts],
  proposed: [Watts],
  is_urgent: [Bool],
) -> List<Watts> {
  require minimums.size == limits.size, proposed.size == limits.size, is_urgent.size == limits.size
  claim result.size == limits.size and result.sum() <= headroom
  claim every van in 0..limits.size { result[van] <= limits[van] }
  claim every van in 0..limits.size { result[van] == 0 or result[van] >= minimums[van] }
  claim every van in 0..limits.size {
    if is_urgent[van] {
      cannot_rise(result[van], minimums[van], limits[van], headroom - result.sum())
    }
  }

  var watts = List<Watts>(), spare = headroom
  for van, limit in limits {
    invariant watts.sum() + spare == headroom

    given = runnable(min(min(proposed[van], limit), spare), minimums[van])
    watts.push(given)
    spare -= given
  }

  for van, limit in limits {
    // Every watt of the headroom is either given out or still spare.
    invariant watts.sum() + spare == headroom

    // The spare power only falls, so an urgent van that had no use for it never will.
    invariant every done in 0..van {
      if is_urgent[done] {
        cannot_rise(watts[done], minimums[done], limits[done], spare)
      }
    }

    if not is_urgent[van] { continue }
    extra = runnable(min(limit, watts[van] + spare), minimums[van]) - watts[van]
    watts[van] += extra
    spare -= extra
  }

  watts
}

// A van is at its limit, the site has nothing to spare, or they leave too little to start the
// charger.
spec fn cannot_rise(watts: Int, minimum: Int, limit: Int, spare: Int) -> Bool {
  watts == limit or spare == 0 or (watts == 0 and min(limit, spare) < minimum)
}

pub spec fn Step.site_watts(self, depot: Depot, quarter: Int) -> Int {
  depot.quarters[quarter].building_watts + @watts.sum()
}

spec fn Step.is_safe(self, depot: Depot, plugs: Plugs, quarter: Int) -> Bool {
  @watts.size == depot.vans.size
    and @drawn.size == depot.vans.size
    and @site_watts(depot, quarter) <= depot.limit_watts
    and every van in 0..depot.vans.size {
      @watts[van] <= van_limit(depot, plugs, quarter, van, @drawn[van])
        and (@watts[van] == 0 or @watts[van] >= van_minimum(depot, plugs, quarter, van))
    }
}

spec fn Step.is_flat_out(self, depot: Depot, plugs: Plugs, quarter: Int, van: Size) -> Bool {
  cannot_rise(
    @watts[van],
    van_minimum(depot, plugs, quarter, van),
    van_limit(depot, plugs, quarter, van, @drawn[van]),
    depot.limit_watts - @site_watts(depot, quarter),
  )
}

// The site is never over its limit, and nor is any charger or battery. No charger runs below its
// minimum.
pub spec fn Schedule.is_safe(self, depot: Depot) -> Bool {
  @steps.size == depot.quarters.size
    and every quarter, step in @steps { step.is_safe(depot, @plugs, quarter) }
}

// A van that ends up short passes up no power, whatever that costs. If it ends too full, that goes
// for the quarters from its last draw on.
pub spec fn Schedule.holds_nothing_back(self, depot: Depot) -> Bool {
  every van in 0..depot.vans.size {
    every quarter, step in @steps {
      if @is_owed_power(depot, van, quarter) { step.is_flat_out(depot, @plugs, quarter, van) }
    }
  }
}

pub spec fn Schedule.is_owed_power(self, depot: Depot, van: Size, quarter: Size) -> Bool {
  depot.vans[van].needs_more(@drawn[van])
    and (not @ends_too_full(depot, van)
      or every later in quarter + 1..@steps.size { @steps[later].watts[van] == 0 })
}

// The van's battery ends up taking less than the minimum of a charger that it drew from. More power
// early on could then cost it a whole quarter hour later.
pub spec fn Schedule.ends_too_full(self, depot: Depot, van: Size) -> Bool {
  any quarter, step in @steps {
    step.watts[van] > 0
      and depot.vans[van].battery.curve().intake(@drawn[van])
        < van_minimum(depot, @plugs, quarter, van)
  }
}

fn Schedule.is_too_full(self, depot: Depot, van: Size) -> Bool {
  proved require @is_safe(depot) and @adds_up(depot) and van < depot.vans.size
  claim result == @ends_too_full(depot, van)

  intake = depot.vans[van].battery.curve().intake(@drawn[van])
  for quarter, step in @steps {
    if step.watts[van] > 0 and intake < van_minimum(depot, @plugs, quarter, van) { return true }
  }

  false
}

// A van that ends up beyond its route and reserve couldn't be turned down and still cover them:
// each of its settings is a minimum, and is more than the surplus.
pub spec fn Schedule.buys_only_what_is_forced(self, depot: Depot) -> Bool {
  every van in 0..depot.vans.size {
    surplus = @drawn[van] - depot.vans[van].goal_draw()
    every quarter, step in @steps {
      if surplus > 0 and step.watts[van] > 0 {
        step.watts[van] <= van_minimum(depot, @plugs, quarter, van) and surplus < step.watts[van]
      }
    }
  }
}

pub fn Schedule.could_be_turned_down(self, depot: Depot) -> Bool {
  proved require @is_safe(depot) and @adds_up(depot)
  claim result != @buys_only_what_is_forced(depot)

  for van in 0..depot.vans.size {
    surplus = @drawn[van] - depot.vans[van].goal_draw()
    if surplus <= 0 { continue }
    for quarter, step in @steps {
      watts = step.watts[van]
      if watts == 0 { continue }
      if watts <= surplus or watts > van_minimum(depot, @plugs, quarter, van) { return true }
    }
  }

  false
}

// What each van has drawn, at each quarter and at the end, is the sum of its settings so far.
pub spec fn Schedule.adds_up(self, depot: Depot) -> Bool {
  are_totals(depot, @drawn, @steps)
    and every quarter, step in @steps { are_totals(depot, step.drawn, @steps[..quarter]) }
}

spec fn are_totals(depot: Depot, drawn: [Int], steps: [Step]) -> Bool {
  drawn.size == depot.vans.size and every van in 0..depot.vans.size {
    drawn[van] == steps.sum(step => step.watts.get(van) else 0)
  }
}

fn play_quarter(
  depot: Depot,
  plugs: Plugs,
  quarter: Int,
  drawn: [Int],
  proposed: [Watts],
  is_urgent: [Bool],
) -> Step {
  require drawn.size == depot.vans.size
  claim result.drawn == drawn and result.watts.size == depot.vans.size
  claim result.is_safe(depot, plugs, quarter)
  claim every van in 0..depot.vans.size {
    if is_urgent[van] { result.is_flat_out(depot, plugs, quarter, van) }
  }

  minimums = List.filled_by(depot.vans.size, van => van_minimum(depot, plugs, quarter, van))
  limits = List.filled_by(depot.vans.size, van => van_limit(depot, plugs, quarter, van, drawn[van]))
  Step { drawn, watts: share(depot.headroom(quarter), minimums, limits, proposed, is_urgent) }
}

// `urgent_from` has the quarter from which each van gets any spare power.
fn play(depot: Depot, plugs: Plugs, proposed: [List<Watts>], urgent_from: [Int]) -> Schedule {
  require urgent_from.size == depot.vans.size
  claim result.plugs == plugs
  claim result.is_safe(depot)
  claim result.adds_up(depot)
  claim every van in 0..depot.vans.size {
    every quarter, step in result.steps {
      if quarter >= urgent_from[van] { step.is_flat_out(depot, plugs, quarter, van) }
    }
  }

  var steps = List<Step>(), drawn = List.filled(depot.vans.size, 0)
  for quarter in 0..depot.quarters.size {
    is_urgent = urgent_from.map(first => quarter >= first)
    step = play_quarter(depot, plugs, quarter, drawn, proposed[quarter], is_urgent)
    drawn = List.filled_by(depot.vans.size, van => step.drawn[van] + step.watts[van])
    steps.push(step)
  }

  Schedule { plugs, steps, drawn }
}

// Follows `proposed[quarter][van]`, except that a van which it would leave short gets any spare
// power.
pub fn settle(depot: Depot, plugs: Plugs, proposed: [List<Watts>]) -> Schedule {
  claim result.plugs == plugs
  claim result.is_safe(depot) and result.adds_up(depot) and result.holds_nothing_back(depot)

  var urgent_from = List.filled(depot.vans.size, depot.quarters.size)
  loop {
    schedule = play(depot, plugs, proposed, urgent_from)
    owed_from = List.filled_by(depot.vans.size, van => schedule.owed_from(depot, van))
    sooner = List.filled_by(depot.vans.size, van => min(urgent_from[van], owed_from[van]))
    if sooner == urgent_from { return schedule }
    urgent_from = sooner
  }
}

// The first quarter in which the van mustn't pass up power, or the night's end if there's none.
fn Schedule.owed_from(self, depot: Depot, van: Size) -> Int {
  proved require @is_safe(depot) and @adds_up(depot) and van < depot.vans.size
  claim every quarter in 0..@steps.size {
    if @is_owed_power(depot, van, quarter) { quarter >= result }
  }

  if not depot.vans[van].needs_more(@drawn[van]) { return @steps.size }
  if not @is_too_full(depot, van) { return 0 }
  @steps.find_last_where(step => step.watts[van] > 0) else panic("a van that's too full has drawn")
}
