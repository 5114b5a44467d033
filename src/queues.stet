// Finds a short van a turn on a charger, by hurrying the turns that the charger already has. That
// may move several swaps at once, which a large depot's search has no time to hit on.
import ./allocation { Allocation }
import ./depot { Depot, Span }
import ./flat_out
import ./rota { Booking, Rota }

// A van has to go from having drawn `from` to `to`, at some time within `window`.
data Turn { van: Size, from: Int, to: Int, window: Span }

// What a charger does for its vans' routes, and what it has to do that with.
data Queue {
  charger: Size,
  turns: List<Turn> = [],
  changes: Int,          // how often the attendant changes its plug
  has_time: List<Bool>,  // for each quarter, whether the attendant could
  supply: List<Int>,     // for each quarter, the power that no other charger uses
}

// New bookings for a charger, and how much more work they are for the attendant.
pub type Lineup {
  pub readonly charger: Size,
  pub readonly bookings: List<Booking> = [],
  pub readonly added_changes: Int,
  last_van: Size?,
  drawn: Int = 0,      // by the last van
  free_from: Int = 0,  // when its turn is over
}

// The ways for a van to cover its route in one turn, in place of all its stays, from the fewest
// changes up. The attendant's limits are only estimated, so Rota may still refuse one.
pub fn lineups(depot: Depot, rota: Rota, allocation: Allocation, van: Size) -> List<Lineup> {
  freed = freed_changes(depot, rota, van)
  spare_changes = depot.attendant.max_changes - rota.change_count() + freed.size
  turn = Turn { van, from: 0, to: depot.vans[van].route_draw(), window: depot.vans[van].parked }
  queues_without(depot, rota, allocation, van, freed)
    .flat_map(queue => queue.ways_to_admit(depot, turn))
    .filter(lineup => lineup.added_changes <= spare_changes)
    .sorted_by(lineup => lineup.added_changes)
}

// The quarters of the attendant's changes that are just for this van.
fn freed_changes(depot: Depot, rota: Rota, van: Size) -> List<Int> {
  var quarters = List<Int>()
  for position, booking in rota.bookings {
    if booking.van != van { continue }
    stay = rota.stay(position)
    if rota.changed_chargers[stay.start].has(booking.charger) { quarters.push(stay.start) }
    next = rota.bookings[position + 1..].first_where(later => later.charger == booking.charger)
    is_for_next = next is some(later)
      and later.start(depot) == stay.end
      and not depot.vans[later.van].returns_in(stay.end)
    if stay.end < depot.vans[van].parked.end and not is_for_next { quarters.push(stay.end) }
  }

  quarters
}

// Each charger's queue, if this van gave back its power and the attendant's `freed` quarters. A
// stay that adds nothing to a route is left out.
fn queues_without(
  depot: Depot,
  rota: Rota,
  allocation: Allocation,
  van: Size,
  freed: [Int],
) -> List<Queue> {
  quarters = List.filled_by(depot.quarters.size, quarter => quarter)
  has_time = quarters.map(quarter => rota.has_time_at(depot, quarter) or freed.has(quarter))
  supply = quarters.map(
    quarter => Int(allocation.spare[quarter]) + allocation.loads[van].slots[quarter].watts
  )
  var queues =
    List.filled_by(depot.chargers.size, charger => Queue { charger, changes: 0, has_time, supply })
  for quarter, chargers in rota.changed_chargers {
    for charger in chargers {
      queues[charger].changes += 1
      queues[charger].has_time[quarter] = true
    }
  }

  windows = windows(depot, rota)
  for position, booking in rota.bookings {
    if booking.van == van { continue }
    stay = rota.stay(position)
    slots = allocation.loads[booking.van].slots
    edit queue = queues[booking.charger]
    for quarter in stay.start..stay.end { queue.supply[quarter] += slots[quarter].watts }
    from = slots[..stay.start].sum(slot => slot.watts)
    to = min(slots[..stay.end].sum(slot => slot.watts), depot.vans[booking.van].route_draw())
    if to > from {
      queue.turns.push(Turn { van: booking.van, from, to, window: windows[position] })
    }
  }

  queues
}

// For each booking, the quarters around it in which its van is at the depot and on no other
// charger.
fn windows(depot: Depot, rota: Rota) -> List<Span> {
  var free = rota.bookings.map(booking => depot.vans[booking.van].parked)
  var so_far = List.filled(depot.vans.size, List<Int>())
  for position, booking in rota.bookings {
    for earlier in so_far[booking.van] {
      if rota.bookings[earlier].charger == booking.charger { continue }
      free[earlier].end = min(free[earlier].end, rota.stay(position).start)
      free[position].start = max(free[position].start, rota.stay(earlier).end)
    }

    so_far[booking.van].push(position)
  }

  free
}

// Tries the new turn before, after and in the middle of each of the others, and in the place of one
// that moves further back.
fn Queue.ways_to_admit(self, depot: Depot, added: Turn) -> List<Lineup> {
  var before = Lineup {
    charger: @charger,
    added_changes: -@changes,
    last_van: depot.chargers[@charger].first_van,
  }

  var ways: List<Lineup?> = [@serve_all(depot, before, [added] + @turns)]
  for position, turn in @turns {
    rest = @turns[position + 1..]
    after = @serve(depot, copy before, turn) else break
    ways.push(@serve_all(depot, after, [added] + rest))
    for later in 1..=rest.size {
      ways.push(@serve_all(depot, copy before, [added] + rest[..later] + [turn] + rest[later..]))
    }

    for pause in before.free_from + 1..after.free_from {
      if not @has_time[pause] { continue }
      paused = @serve(depot, copy before, turn, pause) else continue
      if paused.drawn == turn.from { continue }
      ways.push(@serve_all(depot, paused, [added, Turn { ..turn, from: paused.drawn }] + rest))
    }

    before = after
  }

  ways.filter_map(way => way)
}

fn Queue.serve_all(self, depot: Depot, take lineup: Lineup, turns: [Turn]) -> Lineup? {
  for turn in turns { lineup = try @serve(depot, lineup, turn) }
  lineup
}

// Starts a turn as soon as it can, with all of the supply, and ends it at `pause` if it's still
// going. Returns none if it doesn't fit.
fn Queue.serve(self, depot: Depot, take lineup: Lineup, turn: Turn, pause: Int? = none) -> Lineup? {
  charger = depot.chargers[@charger]
  van = depot.vans[turn.van]
  var quarter = max(lineup.free_from, turn.window.start)
  if lineup.last_van != turn.van or quarter > lineup.free_from {
    is_taken = lineup.last_van is some(other) and depot.vans[other].parked.end > quarter
    is_by_driver = van.returns_in(quarter)
      and (not is_taken or @has_time[lineup.free_from..quarter + 1].has(true))
    while not is_by_driver
        and quarter < turn.window.end
        and (van.is_awaited(quarter) or not @has_time[quarter]) {
      quarter += 1
    }

    if is_taken or not is_by_driver { lineup.added_changes += 1 }
    lineup.bookings.push(Booking { van: turn.van, charger: @charger, quarter })
  }

  curve = van.battery.curve()
  var drawn = turn.from
  quarter = max(quarter, van.chargeable.start)
  while drawn < turn.to and quarter < (pause else Int.max_value()) {
    if quarter >= min(turn.window.end, van.chargeable.end) { return none }
    drawn += flat_out.setting(curve, drawn, charger.rating_in(quarter), @supply[quarter])
    quarter += 1
  }

  Lineup { ..lineup, last_van: turn.van, drawn, free_from: quarter }
}
