// A first rota for the search to improve on. In a large depot, random moves alone would use up the
// search's effort just finding each van a charger.
import ./depot { Depot, Van }
import ./rota { Booking, Rota, on_return }

// Takes the vans in order of return, and books each on the charger that could start on it soonest.
pub fn first_come_first_served(depot: Depot) -> Rota {
  var booked = Rota.untouched(depot), free_from = List.filled(depot.chargers.size, 0)
  vans = List.filled_by(depot.vans.size, van => van).sorted_by(van => depot.vans[van].parked.start)
  for position in vans {
    van = depot.vans[position]
    if not van.is_short(0) { continue }
    charger = free_from.find_min_by(quarter => quarter) else break
    quarter = first_chance(depot, booked, van, free_from[charger]) else continue
    booking = Booking { van: position, charger, quarter }
    booked = Rota.from_bookings(depot, (copy booked.bookings) + [booking]) else continue
    free_from[charger] = finish(depot, booking)
  }

  booked
}

fn first_chance(depot: Depot, booked: Rota, van: Van, free_from: Int) -> Int? {
  if free_from == 0 { return on_return }
  for quarter in max(free_from, van.parked.start)..van.parked.end {
    if booked.has_time_at(depot, quarter) and not van.is_awaited(quarter) { return quarter }
  }

  none
}

// When the van would be done, if every charger had an equal share of the site's power.
fn finish(depot: Depot, booking: Booking) -> Int {
  van = depot.vans[booking.van]
  var drawn = 0
  for quarter in max(booking.quarter, van.chargeable.start)..van.chargeable.end {
    supply = min(
      depot.chargers[booking.charger].rating(quarter),
      depot.headroom(quarter) / depot.chargers.size,
    )
    drawn += min(supply, van.battery.curve().intake(drawn))
    if drawn >= van.route_draw() { return quarter + 1 }
  }

  van.parked.end
}
