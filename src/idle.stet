// Finds chargers that stand idle while a van goes short. The search can miss them in a large depot,
// where its effort runs out before it has tried each van.
import ./battery { Watts, max_draw }
import ./depot { Depot, Span }
import ./flat_out
import ./plugs { Plugs }
import ./schedule { Schedule }

// A van that leaves short, and not full, would have got no more by taking an idle charger at its
// first chance, or by borrowing an empty one for as long as it could, on the power that the other
// vans leave.
pub spec fn wastes_no_charger(depot: Depot, planned: Schedule) -> Bool {
  every van in 0..depot.vans.size {
    if depot.vans[van].needs_more(planned.drawn[van]) { misses_no_charger(depot, planned, van) }
  }
}

spec fn misses_no_charger(depot: Depot, planned: Schedule, van: Size) -> Bool {
  every charger in 0..depot.chargers.size { gains_nothing_from(depot, planned, van, charger) }
}

spec fn gains_nothing_from(depot: Depot, planned: Schedule, van: Size, charger: Size) -> Bool {
  by_taking = every start in 0..depot.quarters.size {
    if is_first_chance(depot, planned, van, charger, start) {
      planned.drawn[van] >= draw_alone(depot, planned, van, charger, start, depot.quarters.size)
    }
  }

  by_borrowing = every end in 0..depot.quarters.size {
    if is_longest_loan(depot, planned, van, charger, end) {
      planned.drawn[van] >= draw_alone(depot, planned, van, charger, 0, end)
    }
  }

  by_taking and by_borrowing
}

spec fn is_longest_loan(
  depot: Depot,
  planned: Schedule,
  van: Size,
  charger: Size,
  end: Size,
) -> Bool {
  is_loan(depot, planned, van, charger, end) and every later in end + 1..depot.quarters.size {
    not is_loan(depot, planned, van, charger, later)
  }
}

// No other van is on the charger from this one's return until `end`, when the attendant could free
// it. A van that's already back can only keep the charger that it was found on.
spec fn is_loan(depot: Depot, planned: Schedule, van: Size, charger: Size, end: Size) -> Bool {
  parked = depot.vans[van].parked
  parked.start < end < parked.end
    and (not depot.vans[van].is_already_back or was_found_on(depot, van, charger))
    and not depot.vans[van].is_awaited(end)
    and planned.plugs.leave_time_at(depot, end)
    and every quarter in parked.start..end {
      (planned.plugs.holder(quarter, charger) else van) == van
    }
}

spec fn was_found_on(depot: Depot, van: Size, charger: Size) -> Bool {
  depot.chargers.get(charger) is some(own) and own.first_van == van
}

spec fn is_first_chance(
  depot: Depot,
  planned: Schedule,
  van: Size,
  charger: Size,
  start: Size,
) -> Bool {
  is_chance(depot, planned, van, charger, start)
    and every earlier in 0..start { not is_chance(depot, planned, van, charger, earlier) }
}

// The driver or the attendant could give the van this charger from `start` until it leaves.
spec fn is_chance(depot: Depot, planned: Schedule, van: Size, charger: Size, start: Size) -> Bool {
  parked = depot.vans[van].parked
  is_for_whole_stay = start == parked.start
    and can_begin_on(depot, planned, van, charger)
    and stands_idle(depot, planned, van, charger)
  is_for_attendant = parked.start <= start < parked.end
    and not depot.vans[van].is_awaited(start)
    and planned.plugs.leave_time_at(depot, start)
    and (was_found_on(depot, van, charger) or can_be_moved(depot, planned, van, start))
    and has_finished(depot, planned, van, charger, start)
  is_for_whole_stay or is_for_attendant
}

// The van was found on this charger, or else its driver could plug in, once the attendant has taken
// off any van that was.
spec fn can_begin_on(depot: Depot, planned: Schedule, van: Size, charger: Size) -> Bool {
  if depot.vans[van].is_already_back { return was_found_on(depot, van, charger) }
  start = depot.vans[van].parked.start
  not planned.plugs.keep_first_van(depot, charger, start)
    or any quarter in 0..=start { planned.plugs.leave_time_at(depot, quarter) }
}

// If the van is still on the charger that it was found on, the attendant could take it off too.
spec fn can_be_moved(depot: Depot, planned: Schedule, van: Size, quarter: Size) -> Bool {
  planned.plugs.leave_time_to_move_at(depot, quarter) or every charger in 0..depot.chargers.size {
    not (was_found_on(depot, van, charger)
      and planned.plugs.keep_first_van(depot, charger, quarter))
  }
}

// Any other van that's on the charger from `start` until this one leaves has all its charge by
// then.
spec fn has_finished(
  depot: Depot,
  planned: Schedule,
  van: Size,
  charger: Size,
  start: Size,
) -> Bool {
  every quarter in start..depot.vans[van].parked.end {
    if planned.plugs.holder(quarter, charger) is some(other) {
      other == van or planned.drawn.get(other) == planned.steps[start].drawn.get(other)
    }
  }
}

// Any other van that's on the charger during this van's stay draws nothing all night.
spec fn stands_idle(depot: Depot, planned: Schedule, van: Size, charger: Size) -> Bool {
  every quarter in depot.vans[van].parked.start..depot.vans[van].parked.end {
    if planned.plugs.holder(quarter, charger) is some(other) {
      other == van or planned.drawn.get(other) == 0
    }
  }
}

// What the van would draw before the quarter `end`, if it had this charger from `start` and took
// all that it could in each quarter.
spec fn draw_alone(
  depot: Depot,
  planned: Schedule,
  van: Size,
  charger: Size,
  start: Size,
  end: Size,
) -> Int {
  claim 0 <= result <= max_draw

  if end == 0 { return 0 }
  before = draw_alone(depot, planned, van, charger, start, end - 1)
  own = depot.vans.get(van) else return before
  if end <= start or not own.chargeable.has(end - 1) { return before }
  max_watts = depot.chargers.get(charger)?.max_watts_in(end - 1) else 0
  most = min(
    min(max_watts, power_left(depot, planned, van, end - 1)),
    own.battery.curve().intake(before),
  )
  if most < (depot.chargers.get(charger)?.min_watts else 0) { before } else { before + most }
}

spec fn power_left(depot: Depot, planned: Schedule, van: Size, quarter: Size) -> Int {
  step = planned.steps.get(quarter) else return 0
  others = step.watts.sum() - (step.watts.get(van) else 0)
  max(depot.limit_watts - (depot.quarters.get(quarter)?.building_watts else 0) - others, 0)
}

// A charger for a van to have while it's parked within `span`, with the most that it could draw in
// each quarter.
pub data Offer { van: Size, charger: Size, span: Span, watts: List<Watts> }

// An offer that makes a priority van ready comes first. Then come the vans that lack the least,
// since they're the likeliest to be made ready.
pub fn find_offer(depot: Depot, planned: Schedule) -> Offer? {
  proved require planned.is_safe(depot) and planned.adds_up(depot)
  claim if result is none { wastes_no_charger(depot, planned) }

  has_time = planned.plugs.spare_times(depot)
  has_time_to_move = planned.plugs.times_to_move(depot)
  vans = List
    .filled_by(depot.vans.size, van => van)
    .sorted_by(van => depot.vans[van].route_draw() - planned.drawn[van])
  for van in vans {
    if not (depot.vans[van].has_priority and depot.vans[van].needs_more(planned.drawn[van])) {
      continue
    }

    is_movable = movable_times(depot, planned, has_time_to_move, van)
    offer = offer_for(depot, planned, has_time, is_movable, van) else continue
    if not depot.vans[van].is_short(offer.watts.sum()) { return offer }
  }

  for van in vans {
    if not depot.vans[van].needs_more(planned.drawn[van]) { continue }
    is_movable = movable_times(depot, planned, has_time_to_move, van)
    if offer_for(depot, planned, has_time, is_movable, van) is some(offer) { return offer }
  }

  none
}

spec fn are_spare_times(depot: Depot, planned: Schedule, has_time: [Bool]) -> Bool {
  has_time.size == depot.quarters.size
    and every quarter, each in has_time { each == planned.plugs.leave_time_at(depot, quarter) }
}

spec fn are_movable_times(depot: Depot, planned: Schedule, van: Size, is_movable: [Bool]) -> Bool {
  is_movable.size == depot.quarters.size
    and every quarter, each in is_movable { each == can_be_moved(depot, planned, van, quarter) }
}

fn movable_times(
  depot: Depot,
  planned: Schedule,
  has_time_to_move: [Bool],
  van: Size,
) -> List<Bool> {
  proved require has_time_to_move.size == depot.quarters.size
  proved require every quarter, each in has_time_to_move {
    each == planned.plugs.leave_time_to_move_at(depot, quarter)
  }

  claim are_movable_times(depot, planned, van, result)

  var unplugged_from = 0
  for position, charger in depot.chargers {
    invariant every quarter: Size {
      (quarter < unplugged_from) == any done in 0..position {
        was_found_on(depot, van, done) and planned.plugs.keep_first_van(depot, done, quarter)
      }
    }

    if charger.first_van != van { continue }
    unplugged_from = max(unplugged_from, planned.plugs.first_stay_end(depot, position))
  }

  List.filled_by(
    depot.quarters.size,
    quarter => has_time_to_move[quarter] or quarter >= unplugged_from,
  )
}

fn offer_for(
  depot: Depot,
  planned: Schedule,
  has_time: [Bool],
  is_movable: [Bool],
  van: Size,
) -> Offer? {
  proved require planned.is_safe(depot) and planned.adds_up(depot) and van < depot.vans.size
  proved require are_spare_times(depot, planned, has_time)
  proved require are_movable_times(depot, planned, van, is_movable)
  claim (result is none) == misses_no_charger(depot, planned, van)

  spare = List.filled_by(
    planned.steps.size,
    quarter => depot.headroom(quarter) - planned.steps[quarter].watts.sum(),
  )
  for charger in 0..depot.chargers.size {
    if first_chance(depot, planned, has_time, is_movable, van, charger) is some(start) {
      span = Span { start, end: depot.quarters.size }
      watts = watts_alone(depot, planned, spare, van, charger, span)
      if watts.sum() > planned.drawn[van] { return Offer { van, charger, span, watts } }
    }

    if longest_loan(depot, planned, has_time, van, charger) is some(end) {
      span = Span { start: 0, end }
      watts = watts_alone(depot, planned, spare, van, charger, span)
      if watts.sum() > planned.drawn[van] { return Offer { van, charger, span, watts } }
    }
  }

  none
}

fn longest_loan(
  depot: Depot,
  planned: Schedule,
  has_time: [Bool],
  van: Size,
  charger: Size,
) -> Size? {
  proved require van < depot.vans.size and are_spare_times(depot, planned, has_time)
  claim if result is some(end) { end < depot.quarters.size }
  claim every end in 0..depot.quarters.size {
    (result == end) == is_longest_loan(depot, planned, van, charger, end)
  }

  if depot.vans[van].is_already_back and depot.chargers[charger].first_van != van { return none }
  parked = depot.vans[van].parked
  var latest = parked.start
  while latest + 1 < parked.end and (planned.plugs.vans[latest][charger] else van) == van {
    latest += 1
  }

  for end in reverse parked.start + 1..latest + 1 {
    if has_time[end] and not depot.vans[van].is_awaited(end) { return end }
  }

  none
}

fn first_chance(
  depot: Depot,
  planned: Schedule,
  has_time: [Bool],
  is_movable: [Bool],
  van: Size,
  charger: Size,
) -> Size? {
  proved require planned.is_safe(depot) and van < depot.vans.size
  proved require are_spare_times(depot, planned, has_time)
  proved require are_movable_times(depot, planned, van, is_movable)
  claim if result is some(start) { start < depot.quarters.size }
  claim every start in 0..depot.quarters.size {
    (result == start) == is_first_chance(depot, planned, van, charger, start)
  }

  parked = depot.vans[van].parked
  for start in 0..depot.quarters.size {
    is_whole_stay = start == parked.start and can_begin(depot, planned, has_time, van, charger)
    if is_whole_stay and is_idle(depot, planned, van, charger) { return start }
    if not parked.has(start) or depot.vans[van].is_awaited(start) { continue }
    if not is_movable[start] and depot.chargers[charger].first_van != van { continue }
    if has_time[start] and is_done(depot, planned, van, charger, start) { return start }
  }

  none
}

fn can_begin(depot: Depot, planned: Schedule, has_time: [Bool], van: Size, charger: Size) -> Bool {
  proved require van < depot.vans.size and are_spare_times(depot, planned, has_time)
  proved require 0 <= depot.vans[van].parked.start < depot.quarters.size
  claim result == can_begin_on(depot, planned, van, charger)

  if depot.vans[van].is_already_back { return depot.chargers[charger].first_van == van }
  start = depot.vans[van].parked.start
  planned.plugs.first_stay_end(depot, charger) <= start
    or (has_time.find(true) is some(quarter) and quarter <= start)
}

fn is_done(depot: Depot, planned: Schedule, van: Size, charger: Size, start: Size) -> Bool {
  proved require start < planned.steps.size
  claim result == has_finished(depot, planned, van, charger, start)

  for quarter in start..depot.vans[van].parked.end {
    other = planned.plugs.vans[quarter][charger] else continue
    if other != van and planned.drawn[other] != planned.steps[start].drawn[other] { return false }
  }

  true
}

fn is_idle(depot: Depot, planned: Schedule, van: Size, charger: Size) -> Bool {
  claim result == stands_idle(depot, planned, van, charger)

  parked = depot.vans[van].parked
  for quarter in parked.start..parked.end {
    other = planned.plugs.vans[quarter][charger] else continue
    if other != van and planned.drawn[other] != 0 { return false }
  }

  true
}

// `spare` is the power that nothing uses in each quarter.
fn watts_alone(
  depot: Depot,
  planned: Schedule,
  spare: [Int],
  van: Size,
  charger: Size,
  span: Span,
) -> List<Watts> {
  proved require 0 <= span.start <= span.end <= depot.quarters.size
  proved require planned.is_safe(depot) and spare.size == planned.steps.size
  proved require every quarter, step in planned.steps {
    spare[quarter] + step.site_watts(depot, quarter) == depot.limit_watts
  }

  claim result.sum() == draw_alone(depot, planned, van, charger, span.start, span.end)

  curve = depot.vans[van].battery.curve()
  var watts = List<Watts>(), drawn = 0
  for quarter, step in planned.steps {
    invariant drawn == watts.sum()
      and drawn == draw_alone(depot, planned, van, charger, span.start, min(quarter, span.end))

    supply = spare[quarter] + step.watts[van]
    given = if span.has(quarter) and depot.vans[van].chargeable.has(quarter) {
      flat_out.setting(curve, drawn, depot.chargers[charger].rating_in(quarter), supply)
    } else {
      0
    }

    watts.push(given)
    drawn += given
  }

  watts
}

// The van leaves any other charger. Those that it displaces are never plugged in if they draw
// nothing, and otherwise lose just this charger. So the attendant has at most one more change, and
// another if the van has to come off the charger that it was found on.
pub fn Offer.plugs(self, depot: Depot, planned: Schedule) -> Plugs {
  start = max(@span.start, depot.vans[@van].parked.start)
  end = min(@span.end, depot.vans[@van].parked.end)
  displaced = Set.of(planned.plugs.vans[start..end].filter_map(row => row[@charger]))
  first_stay_ends = @first_stay_ends(depot, planned)
  var plugs = planned.plugs
  for quarter, edit holders in plugs.vans {
    for charger, edit holder in holders {
      van = holder else continue
      if quarter < first_stay_ends[charger] { continue }
      is_unused = planned.drawn[van] == 0 or (charger == @charger and quarter >= start)
      if van == @van or (is_unused and displaced.has(van)) { holder = none }
    }

    if start <= quarter < end { holders[@charger] = @van }
  }

  plugs
}

// For each charger, when the van that was found on it comes off. Such a stay can't be undone, so if
// it's in the offer's way, the attendant ends it at the last chance.
fn Offer.first_stay_ends(self, depot: Depot, planned: Schedule) -> List<Int> {
  start = max(@span.start, depot.vans[@van].parked.start)
  has_time = planned.plugs.spare_times(depot)
  can_do_both =
    planned.plugs.changes(depot, start).size + 2 <= depot.attendant.max_changes_per_quarter
  List.filled_by(depot.chargers.size, charger => {
    end = planned.plugs.first_stay_end(depot, charger)
    if end <= start { return end }
    latest = match (depot.chargers[charger].first_van == @van, charger == @charger) {
      (false, false) => return end
      (true, true) => return start
      (false, true) => start
      (true, false) => if can_do_both { start } else { start - 1 }
    }

    has_time[..latest + 1].find_last_where(each => each)
      else panic("an offer leaves time to unplug")
  })
}

// The watts for each quarter and van. This van takes what its route needs, and no other changes.
pub fn Offer.settings(self, depot: Depot, planned: Schedule) -> List<List<Watts>> {
  found_on = depot.chargers.find_where(charger => charger.first_van == @van)
  first_stay_end = if found_on is some(charger) {
    @first_stay_ends(depot, planned)[charger]
  } else {
    0
  }

  // What the van draws before it's moved may leave it too full for this charger's minimum.
  var own = @settings_after(depot, planned.steps[..first_stay_end].map(step => step.watts[@van]))
  if own.sum() < min(@watts.sum(), depot.vans[@van].route_draw()) {
    own = @settings_after(depot, [])
  }

  var settings = planned.steps.map(step => step.watts)
  for quarter, watts in own { settings[quarter][@van] = watts }
  settings
}

// The van's watts for each quarter, if it keeps these for the first few.
fn Offer.settings_after(self, depot: Depot, take own: List<Watts>) -> List<Watts> {
  van = depot.vans[@van]
  var drawn = own.sum()
  for quarter in own.size..@watts.size {
    rating = depot.chargers[@charger].rating_in(quarter)
    most = flat_out.setting(van.battery.curve(), drawn, rating, @watts[quarter])
    lacking = van.route_draw() - drawn
    watts = if lacking > 0 { min(most, max(lacking, rating.min_watts)) } else { 0 }
    own.push(watts)
    drawn += watts
  }

  own
}

// A plan that charges nobody breaks the rule, unless no van that needs power could have had any.
pub proof fn somebody_is_charged(
  depot: Depot,
  planned: Schedule,
  van: Size,
  charger: Size,
  quarter: Size,
) {
  require planned.is_safe(depot), planned.adds_up(depot), wastes_no_charger(depot, planned)
  require planned.plugs.hold_parked_vans_once(depot)
  require van < depot.vans.size, charger < depot.chargers.size, quarter < depot.quarters.size
  require depot.vans[van].needs_more(0), depot.vans[van].battery.curve().intake(0) > 0
  require depot.vans[van].chargeable.has(quarter), depot.chargers[charger].max_watts_in(quarter) > 0
  require 0 <= depot.vans[van].parked.start <= quarter, can_begin_on(depot, planned, van, charger)
  require depot.quarters[quarter].building_watts < depot.limit_watts

  spec min_watts = depot.chargers[charger].min_watts

  require min_watts <= depot.chargers[charger].max_watts
  require min_watts <= depot.vans[van].battery.curve().intake(0)
  require depot.quarters[quarter].building_watts + min_watts <= depot.limit_watts

  claim any drawn in planned.drawn { drawn > 0 }

  if any drawn in planned.drawn { drawn > 0 } { return }
  prove every drawn in planned.drawn { drawn == 0 }
  prove every other in 0..depot.vans.size {
    planned.steps[quarter].watts[other] <= planned.drawn[other]
  }

  prove planned.steps[quarter].watts.sum() == 0
  start = depot.vans[van].parked.start
  prove is_first_chance(depot, planned, van, charger, start)
  prove every end in quarter + 1..=depot.quarters.size {
    draw_alone(depot, planned, van, charger, start, end) > 0
  }
}
