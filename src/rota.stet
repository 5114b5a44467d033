// Works out each van's stays on the chargers from a list of wishes, which a search can change
// freely.
import ./depot { Depot, Rating, Span }
import ./plugs { Plugs }

// A wish to plug a van in at `quarter`, or when it returns if that's later. The van stays until it
// leaves, it's moved, or another van needs the charger.
pub data Booking { van: Size, charger: Size, quarter: Int }

pub const on_return = 0

// The start of a stay that a replan finds under way. It can be cut short, but not dropped.
const before_the_plan = -1

pub fn Booking.start(self, depot: Depot) -> Int { max(@quarter, depot.vans[@van].parked.start) }

fn Booking.is_under_way(self, depot: Depot) -> Bool {
  depot.chargers[@charger].first_van == @van and @start(depot) == 0
}

pub type Rota {
  pub readonly bookings: List<Booking> = [],       // those that were kept, in order of time
  spans: List<Span> = [],                          // for each booking
  pub readonly changed_chargers: List<List<Int>>,  // for each quarter, by the attendant
}

fn Rota.empty(depot: Depot) -> Rota {
  Rota { changed_chargers: List.filled(depot.quarters.size, List<Int>()) }
}

// Nobody touches a plug, so the only vans on chargers are those that a replan finds there.
pub fn Rota.untouched(depot: Depot) -> Rota {
  var rota = Rota.empty(depot)
  for position, charger in depot.chargers {
    van = charger.first_van else continue
    rota.bookings.push(Booking { van, charger: position, quarter: on_return })
    rota.spans.push(Span { start: before_the_plan, end: depot.vans[van].parked.end })
  }

  rota
}

// Drops the bookings that nobody is there to carry out. Of two that clash, the later one is kept.
// Returns none if the rest are too much for the attendant.
pub fn Rota.from_bookings(depot: Depot, take bookings: List<Booking>) -> Rota? {
  bookings.retain(booking => not booking.is_under_way(depot))
  bookings.sort_by(booking => booking.start(depot))
  var rota = Rota.untouched(depot)
  under_way = rota.bookings.size
  while bookings.get(rota.bookings.size - under_way) is some(booking) {
    dropped = rota.add(depot, booking) else continue
    _ = bookings.remove(dropped - under_way)
    rota = Rota.untouched(depot)
  }

  is_rushed =
    rota.changed_chargers.any(chargers => chargers.size > depot.attendant.max_changes_per_quarter)
  if is_rushed or rota.change_count() > depot.attendant.max_changes { none } else { rota }
}

// The rota that has just these plugs, which have to be workable.
pub fn Rota.from_plugs(depot: Depot, plugs: Plugs) -> Rota {
  var rota = Rota.empty(depot)
  for start, holders in plugs.vans {
    rota.changed_chargers[start] = plugs.changes(depot, start).map(change => change.charger)
    for charger, holder in holders {
      van = holder else continue
      if start > 0 and plugs.vans[start - 1][charger] == van { continue }
      length = plugs.vans[start..].find_where(later => later[charger] != van)
        else (plugs.vans.size - start)
      rota.bookings.push(Booking { van, charger, quarter: start })
      rota.spans.push(Span { start, end: start + length })
    }
  }

  rota
}

// Adds the latest booking so far, or else returns the position of a booking that has to be dropped.
fn Rota.add(edit self, depot: Depot, booking: Booking) -> Int? {
  parked = depot.vans[booking.van].parked
  start = booking.start(depot)
  if start >= parked.end or depot.vans[booking.van].is_awaited(start) { return @bookings.size }
  is_by_driver = depot.vans[booking.van].returns_in(start)
  if not (is_by_driver or depot.quarters[start].is_attended) { return @bookings.size }

  if @still_plugged(start, other => other.van == booking.van) is some(earlier) {
    if @bookings[earlier].charger == booking.charger { return @bookings.size }
    if @spans[earlier].start == start { return earlier }
    @unplug(earlier, @time_to_unplug(depot, earlier, booking))
  }

  if @still_plugged(start, other => other.charger == booking.charger) is some(earlier) {
    loser = if @spans[earlier].start == before_the_plan { @bookings.size } else { earlier }

    // To free a charger for a returning driver, the attendant may have to act well before.
    end = if is_by_driver { @last_free_quarter(depot, start) else return loser } else { start }
    if end <= @spans[earlier].start or depot.vans[@bookings[earlier].van].is_awaited(end) {
      return earlier
    }

    @unplug(earlier, end)
  }

  if not is_by_driver { @changed_chargers[start].push_unique(booking.charger) }
  @bookings.push(booking)
  @spans.push(Span { start, end: parked.end })
  none
}

fn Rota.still_plugged(self, quarter: Int, matches: fn(Booking) -> Bool) -> Int? {
  latest = try @bookings.find_last_where(matches)
  if @spans[latest].end > quarter { latest } else { none }
}

// When a van's `earlier` stay ends, for it to move to `next`. If the attendant can't change both
// plugs in one quarter, a van would be stuck on a failed charger, so on such a night it comes off
// sooner.
fn Rota.time_to_unplug(self, depot: Depot, earlier: Int, next: Booking) -> Int {
  start = next.start(depot)
  changed = @changed_chargers[start]
  added = [@bookings[earlier].charger, next.charger].count(charger => not changed.has(charger))
  is_rushed = changed.size + added > depot.attendant.max_changes_per_quarter
  if not (is_rushed and depot.is_disrupted()) { return start }
  sooner = @last_free_quarter(depot, start - 1) else return start
  if sooner <= @spans[earlier].start or depot.vans[next.van].is_awaited(sooner) {
    start
  } else {
    sooner
  }
}

fn Rota.unplug(edit self, position: Int, quarter: Int) {
  @spans[position].end = quarter
  @changed_chargers[quarter].push_unique(@bookings[position].charger)
}

fn Rota.last_free_quarter(self, depot: Depot, latest: Int) -> Int? {
  for quarter in reverse 0..=latest {
    if @has_time_at(depot, quarter) { return quarter }
  }

  none
}

// Whether the attendant could make one more change as this quarter starts.
pub fn Rota.has_time_at(self, depot: Depot, quarter: Int) -> Bool {
  depot.quarters[quarter].is_attended
    and @changed_chargers[quarter].size < depot.attendant.max_changes_per_quarter
}

// The quarters in which the booking at this position holds its plug.
pub fn Rota.stay(self, position: Int) -> Span {
  Span { start: max(@spans[position].start, 0), end: @spans[position].end }
}

pub fn Rota.change_count(self) -> Int { @changed_chargers.sum(chargers => chargers.size) }

// For each van and quarter, the rating of its charger, or 0 if it can't charge then.
pub fn Rota.ratings(self, depot: Depot) -> List<List<Rating>> {
  var ratings = List.filled(depot.vans.size, List.filled(depot.quarters.size, Rating {}))
  @each_held_quarter((booking, quarter) => {
    charger = depot.chargers[booking.charger]
    if depot.vans[booking.van].chargeable.has(quarter) and not charger.is_out(quarter) {
      ratings[booking.van][quarter] = Rating {
        min_watts: charger.min_watts,
        max_watts: charger.max_watts,
      }
    }
  })

  ratings
}

pub fn Rota.plugs(self, depot: Depot) -> Plugs {
  all_free: List<Size?> = List.filled(depot.chargers.size, none)
  var vans = List.filled(depot.quarters.size, all_free)
  @each_held_quarter((booking, quarter) => vans[quarter][booking.charger] = booking.van)
  Plugs { vans }
}

fn Rota.each_held_quarter(self, visit: fn(Booking, Int)) {
  for position, span in @spans {
    for quarter in max(span.start, 0)..span.end { visit(@bookings[position], quarter) }
  }
}
