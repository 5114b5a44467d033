// The small random changes that the search makes to a list of bookings.
import random { Rng }
import ./depot { Depot }
import ./rota { Booking, on_return }

type Move =
  | add
  | lend
  | remove
  | retime
  | nudge
  | change_van
  | change_charger
  | trade_vans
  | trade_chargers

// `needy` is the van to favor with a new booking.
pub fn make_move(depot: Depot, edit bookings: List<Booking>, needy: Size, edit rng: Rng) {
  charger = rng.below(depot.chargers.size)
  if bookings.is_empty() {
    bookings.push(Booking { van: needy, charger, quarter: random_start(depot, needy, edit rng) })
    return
  }

  at = rng.below(bookings.size)
  chosen = bookings[at]
  match Move.all[rng.below(Move.all.size)] {
    :add =>
      bookings.push(Booking { van: needy, charger, quarter: random_start(depot, needy, edit rng) })
    :lend => for van in [needy, chosen.van] {
      bookings.push(Booking { ..chosen, van, quarter: random_start(depot, van, edit rng) })
    }
    :remove => _ = bookings.remove(at)
    :retime => bookings[at].quarter = random_start(depot, chosen.van, edit rng)
    :nudge => bookings[at].quarter = chosen.start(depot) + rng.between(-2, 2)
    :change_van => bookings[at].van = needy
    :change_charger => bookings[at].charger = charger
    :trade_vans => for edit booking in bookings {
      booking.van = traded(booking.van, chosen.van, needy)
    }
    :trade_chargers => for edit booking in bookings[at..] {
      booking.charger = traded(booking.charger, chosen.charger, charger)
    }
  }
}

fn traded(value: Size, first: Size, second: Size) -> Size {
  if value == first { second } else if value == second { first } else { value }
}

// Plugging in on return costs the attendant nothing, so it's tried far more often than any one
// quarter.
fn random_start(depot: Depot, van: Size, edit rng: Rng) -> Int {
  if rng.chance(0.3) { return on_return }
  parked = depot.vans[van].parked
  var attended = List<Int>()
  for quarter in parked.start..parked.end {
    if depot.quarters[quarter].is_attended { attended.push(quarter) }
  }

  rng.choice(attended) else on_return
}
