// Finds chargers that stand idle while a van goes short. The search can miss them in a large depot,
// where its effort runs out before it has tried each van.
//
// idle_rule.stet states what has to be found. A check here that has the same name as a spec
// function there is proved to give the same answer.
import ./battery { Watts }
import ./depot { Depot, Span }
import ./flat_out
import ./idle_rule as rule
import ./offer { Offer }
import ./schedule { Schedule }

// An offer that makes a priority van ready comes first. Then come the vans that lack the least,
// since they're the likeliest to be made ready.
pub fn find_offer(depot: Depot, planned: Schedule) -> Offer? {
  proved require planned.is_safe(depot) and planned.adds_up(depot)
  claim if result is none { rule.wastes_no_charger(depot, planned) }

  has_time = planned.plugs.spare_times(depot)
  has_time_to_move = planned.plugs.times_to_move(depot)
  vans = List
    .filled_by(depot.vans.size, van => van)
    .sorted_by(van => depot.vans[van].route_draw() - planned.drawn[van])
  for van in vans {
    if not (depot.vans[van].has_priority and depot.vans[van].needs_more(planned.drawn[van])) {
      continue
    }

    is_movable = movable_times(depot, planned, has_time_to_move, van)
    offer = offer_for(depot, planned, has_time, is_movable, van) else continue
    if not depot.vans[van].is_short(offer.watts.sum()) { return offer }
  }

  for van in vans {
    if not depot.vans[van].needs_more(planned.drawn[van]) { continue }
    is_movable = movable_times(depot, planned, has_time_to_move, van)
    if offer_for(depot, planned, has_time, is_movable, van) is some(offer) { return offer }
  }

  none
}

spec fn are_spare_times(depot: Depot, planned: Schedule, has_time: [Bool]) -> Bool {
  has_time.size == depot.quarters.size
    and every quarter, each in has_time { each == planned.plugs.leave_time_at(depot, quarter) }
}

spec fn are_movable_times(depot: Depot, planned: Schedule, van: Size, is_movable: [Bool]) -> Bool {
  is_movable.size == depot.quarters.size and every quarter, each in is_movable {
    each == rule.can_be_moved(depot, planned, van, quarter)
  }
}

fn movable_times(
  depot: Depot,
  planned: Schedule,
  has_time_to_move: [Bool],
  van: Size,
) -> List<Bool> {
  proved require has_time_to_move.size == depot.quarters.size
  proved require every quarter, each in has_time_to_move {
    each == planned.plugs.leave_time_to_move_at(depot, quarter)
  }

  claim are_movable_times(depot, planned, van, result)

  var unplugged_from = 0
  for position, charger in depot.chargers {
    invariant every quarter: Size {
      (quarter < unplugged_from) == any done in 0..position {
        rule.was_found_on(depot, van, done) and planned.plugs.keep_first_van(depot, done, quarter)
      }
    }

    if charger.first_van != van { continue }
    unplugged_from = max(unplugged_from, planned.plugs.first_stay_end(depot, position))
  }

  List.filled_by(
    depot.quarters.size,
    quarter => has_time_to_move[quarter] or quarter >= unplugged_from,
  )
}

fn offer_for(
  depot: Depot,
  planned: Schedule,
  has_time: [Bool],
  is_movable: [Bool],
  van: Size,
) -> Offer? {
  proved require planned.is_safe(depot) and planned.adds_up(depot) and van < depot.vans.size
  proved require are_spare_times(depot, planned, has_time)
  proved require are_movable_times(depot, planned, van, is_movable)
  claim (result is none) == rule.misses_no_charger(depot, planned, van)

  spare = List.filled_by(
    planned.steps.size,
    quarter => depot.headroom(quarter) - planned.steps[quarter].watts.sum(),
  )
  for charger in 0..depot.chargers.size {
    if first_chance(depot, planned, has_time, is_movable, van, charger) is some(start) {
      span = Span { start, end: depot.quarters.size }
      watts = watts_alone(depot, planned, spare, van, charger, span)
      if watts.sum() > planned.drawn[van] { return Offer { van, charger, span, watts } }
    }

    if longest_loan(depot, planned, has_time, van, charger) is some(end) {
      span = Span { start: 0, end }
      watts = watts_alone(depot, planned, spare, van, charger, span)
      if watts.sum() > planned.drawn[van] { return Offer { van, charger, span, watts } }
    }
  }

  none
}

fn longest_loan(
  depot: Depot,
  planned: Schedule,
  has_time: [Bool],
  van: Size,
  charger: Size,
) -> Size? {
  proved require van < depot.vans.size and are_spare_times(depot, planned, has_time)
  claim if result is some(end) { end < depot.quarters.size }
  claim every end in 0..depot.quarters.size {
    (result == end) == rule.is_longest_loan(depot, planned, van, charger, end)
  }

  if depot.vans[van].is_already_back and depot.chargers[charger].first_van != van { return none }
  parked = depot.vans[van].parked
  var latest = parked.start
  while latest + 1 < parked.end and (planned.plugs.vans[latest][charger] else van) == van {
    latest += 1
  }

  for end in reverse parked.start + 1..latest + 1 {
    if has_time[end] and not depot.vans[van].is_awaited(end) { return end }
  }

  none
}

fn first_chance(
  depot: Depot,
  planned: Schedule,
  has_time: [Bool],
  is_movable: [Bool],
  van: Size,
  charger: Size,
) -> Size? {
  proved require planned.is_safe(depot) and van < depot.vans.size
  proved require are_spare_times(depot, planned, has_time)
  proved require are_movable_times(depot, planned, van, is_movable)
  claim if result is some(start) { start < depot.quarters.size }
  claim every start in 0..depot.quarters.size {
    (result == start) == rule.is_first_chance(depot, planned, van, charger, start)
  }

  parked = depot.vans[van].parked
  for start in 0..depot.quarters.size {
    is_whole_stay = start == parked.start and can_begin_on(depot, planned, has_time, van, charger)
    if is_whole_stay and stands_idle(depot, planned, van, charger) { return start }
    if not parked.has(start) or depot.vans[van].is_awaited(start) { continue }
    if not is_movable[start] and depot.chargers[charger].first_van != van { continue }
    if has_time[start] and has_finished(depot, planned, van, charger, start) { return start }
  }

  none
}

fn can_begin_on(
  depot: Depot,
  planned: Schedule,
  has_time: [Bool],
  van: Size,
  charger: Size,
) -> Bool {
  proved require van < depot.vans.size and are_spare_times(depot, planned, has_time)
  proved require 0 <= depot.vans[van].parked.start < depot.quarters.size
  claim result == rule.can_begin_on(depot, planned, van, charger)

  if depot.vans[van].is_already_back { return depot.chargers[charger].first_van == van }
  start = depot.vans[van].parked.start
  planned.plugs.first_stay_end(depot, charger) <= start
    or (has_time.find(true) is some(quarter) and quarter <= start)
}

fn has_finished(depot: Depot, planned: Schedule, van: Size, charger: Size, start: Size) -> Bool {
  proved require start < planned.steps.size
  claim result == rule.has_finished(depot, planned, van, charger, start)

  for quarter in start..depot.vans[van].parked.end {
    other = planned.plugs.vans[quarter][charger] else continue
    if other != van and planned.drawn[other] != planned.steps[start].drawn[other] { return false }
  }

  true
}

fn stands_idle(depot: Depot, planned: Schedule, van: Size, charger: Size) -> Bool {
  claim result == rule.stands_idle(depot, planned, van, charger)

  parked = depot.vans[van].parked
  for quarter in parked.start..parked.end {
    other = planned.plugs.vans[quarter][charger] else continue
    if other != van and planned.drawn[other] != 0 { return false }
  }

  true
}

// `spare` is the power that nothing uses in each quarter.
fn watts_alone(
  depot: Depot,
  planned: Schedule,
  spare: [Int],
  van: Size,
  charger: Size,
  span: Span,
) -> List<Watts> {
  proved require 0 <= span.start <= span.end <= depot.quarters.size
  proved require planned.is_safe(depot) and spare.size == planned.steps.size
  proved require every quarter, step in planned.steps {
    spare[quarter] + step.site_watts(depot, quarter) == depot.limit_watts
  }

  claim result.sum() == rule.draw_alone(depot, planned, van, charger, span.start, span.end)

  curve = depot.vans[van].battery.curve()
  var watts = List<Watts>(), drawn = 0
  for quarter, step in planned.steps {
    invariant drawn == watts.sum()
      and drawn == rule.draw_alone(depot, planned, van, charger, span.start, min(quarter, span.end))

    supply = spare[quarter] + step.watts[van]
    given = if span.has(quarter) and depot.vans[van].chargeable.has(quarter) {
      flat_out.setting(curve, drawn, depot.chargers[charger].rating_in(quarter), supply)
    } else {
      0
    }

    watts.push(given)
    drawn += given
  }

  watts
}
