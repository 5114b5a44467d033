// A first rota for the search to improve on. In a large depot, random moves alone would use up the
// search's effort just finding each van a charger.
import ./depot { Charger, Depot, Van }
import ./flat_out
import ./rota { Booking, Rota, on_return }

// Takes the priority vans and then the rest, in order of return.
pub fn first_come_first_served(depot: Depot) -> Rota {
  book_in_turn(depot, van => (if van.has_priority { 0 } else { 1 }, van.parked.start))
}

// This may keep a charger empty for a van that's yet to return. Of those that leave together, the
// ones that need the most go first. Priority is left out, since that can cost a van for nothing.
pub fn first_out_first_served(depot: Depot) -> Rota {
  book_in_turn(depot, van => (van.parked.end, -van.route_draw()))
}

// Takes the vans from the lowest rank up, and books each on the charger that could start on it
// soonest. A van that's found on a working charger has its turn there.
fn book_in_turn(depot: Depot, rank: fn(Van) -> (Int, Int)) -> Rota {
  var booked = Rota.untouched(depot), is_waiting = depot.vans.map(van => van.is_short(0))
  var free_from = depot.chargers.map(charger => in_service_from(charger, 0))
  var is_taken = depot.chargers.map(charger => charger.first_van is not none)
  for booking in booked.bookings {
    if not is_waiting[booking.van] or free_from[booking.charger] > 0 { continue }
    is_waiting[booking.van] = false
    free_from[booking.charger] = free_after(depot, booking)
  }

  vans = List.filled_by(depot.vans.size, van => van).filter(van => is_waiting[van])
  chargers = List.filled_by(depot.chargers.size, charger => charger)
  for position in vans.sorted_by(van => rank(depot.vans[van])) {
    van = depot.vans[position]
    charger = chargers.min_by(each => (free_from[each], is_taken[each])) else break
    is_by_driver =
      not (is_taken[charger] or van.is_already_back) and free_from[charger] < van.parked.end
    quarter = if is_by_driver {
      on_return
    } else {
      first_chance(depot, booked, van, free_from[charger]) else continue
    }

    booking = Booking { van: position, charger, quarter }
    booked = Rota.from_bookings(depot, (copy booked.bookings) + [booking]) else continue
    free_from[charger] = free_after(depot, booking)
    is_taken[charger] = true
  }

  booked
}

fn first_chance(depot: Depot, booked: Rota, van: Van, free_from: Int) -> Int? {
  for quarter in max(free_from, van.parked.start)..van.parked.end {
    if booked.has_time_at(depot, quarter) and not van.is_awaited(quarter) { return quarter }
  }

  none
}

fn free_after(depot: Depot, booking: Booking) -> Int {
  in_service_from(depot.chargers[booking.charger], likely_finish(depot, booking))
}

fn in_service_from(charger: Charger, earliest: Int) -> Int {
  var quarter = earliest
  while charger.is_out(quarter) { quarter += 1 }
  quarter
}

// When the van would be done, if every charger had an equal share of the site's power. The minimum
// is ignored, since chargers whose shares are below it can take turns and get as much.
fn likely_finish(depot: Depot, booking: Booking) -> Int {
  van = depot.vans[booking.van]
  curve = van.battery.curve()
  var drawn = 0
  for quarter in max(booking.quarter, van.chargeable.start)..van.chargeable.end {
    max_watts = depot.chargers[booking.charger].max_watts_in(quarter)
    share = depot.headroom(quarter) / depot.chargers.size
    drawn += flat_out.ignoring_minimum(curve, drawn, max_watts, share)
    if drawn >= van.route_draw() { return quarter + 1 }
  }

  van.parked.end
}
