// Small depots for the other tests to build on.
import random
import ./battery { Battery, Watts }
import ./depot { Attendant, Charger, Depot, Quarter, Span, Van }
import ./plugs { Plugs }

// An empty van that loses nothing and never slows, so 4,000 W gives it 1 kWh in a quarter hour.
pub fn plain_van(start: Int, end: Int, route_kwh: Int) -> Van {
  Van {
    name: "van",
    battery: Battery {
      capacity_wh: 50_000,
      start_wh: 0,
      slows_at_wh: 50_000,
      max_watts: 4_000,
      watts_when_full: 4_000,
      efficiency_percent: 100,
    },
    route_wh: route_kwh * 1_000,
    parked: Span { start, end },
    chargeable: Span { start, end },
  }
}

// `shifts` has a letter for each quarter, which is "a" if the attendant is there.
pub fn plain_depot(
  shifts: Str,
  take vans: List<Van>,
  chargers: Size = 1,
  spare_watts: Watts = 100_000,
  max_changes: Size = 9,
) -> Depot {
  Depot {
    limit_watts: spare_watts + 1_000,
    quarters: shifts.bytes.map(letter => Quarter {
      building_watts: 1_000,
      is_attended: letter == 'a',
    }),
    chargers: List.filled(chargers, Charger { name: "charger", max_watts: 4_000 }),
    vans,
    attendant: Attendant { max_changes, max_changes_per_quarter: max_changes },
  }
}

// Takes a word for each charger, with a van's number or a dot for each quarter, as in "00.1 .222".
pub fn drawn_plugs(drawing: Str) -> Plugs {
  words = drawing.words().list()
  Plugs {
    vans: List.filled_by(
      words[0].size,
      quarter => words.map(word => Size.of(Int(word[quarter]) - '0')),
    ),
  }
}

// Its battery is small enough to slow down within a few quarters, and may be too small for the
// route.
fn random_van(edit rng: random.Rng, quarters: Int) -> Van {
  start = rng.below(quarters / 2)
  end = rng.between(quarters / 2, quarters)
  Van {
    name: "van",
    battery: Battery {
      capacity_wh: 5_000,
      start_wh: rng.below(3_000),
      slows_at_wh: rng.between(3, 5) * 1_000,
      max_watts: rng.between(3, 6) * 1_000,
      watts_when_full: 500,
      efficiency_percent: rng.between(85, 100),
    },
    route_wh: rng.between(1_500, 5_200),
    parked: Span { start, end },
    chargeable: Span { start: start + rng.below(4) / 3, end: end - rng.below(4) / 3 },
  }
}

// The van may be back this many quarters later, as when its time comes twice. A night is refused if
// that's after it leaves.
pub fn blur_return(edit van: Van, quarters: Int) {
  van.chargeable.start = min(van.chargeable.start + quarters, van.parked.end)
}

pub fn random_depot(edit rng: random.Rng, vans: Size, chargers: Size, quarters: Size) -> Depot {
  Depot {
    limit_watts: 10_000,
    quarters: List.filled_by(quarters, _ => Quarter {
      building_watts: rng.below(11) * 1_000,
      is_attended: rng.chance(0.5),
    }),
    chargers: List.filled_by(chargers, _ => Charger {
      name: "charger",
      max_watts: rng.between(3, 7) * 1_000,
    }),
    vans: List.filled_by(vans, _ => random_van(edit rng, quarters)),
    attendant: Attendant { max_changes: rng.below(5), max_changes_per_quarter: rng.between(1, 2) },
  }
}

// Makes the night a replan's, which finds this van back, and on a charger or unplugged.
pub fn find_back(edit depot: Depot, van: Size, charger: Size?) {
  depot.vans[van].is_already_back = true
  depot.vans[van].parked.start = 0
  depot.vans[van].chargeable.start = 0
  if charger is some(position) { depot.chargers[position].first_van = van }
}

// Most vans are back, some of them on chargers. Some have priority, and half of the chargers are
// out for a time.
pub fn random_replan(edit rng: random.Rng, vans: Size, chargers: Size, quarters: Size) -> Depot {
  var depot = random_depot(edit rng, vans, chargers, quarters)
  for van in 0..vans {
    if rng.chance(0.3) { continue }
    charger = rng.below(chargers)
    is_plugged = depot.chargers[charger].first_van is none and rng.chance(0.7)
    find_back(edit depot, van, if is_plugged { charger } else { none })
  }

  for edit van in depot.vans { van.has_priority = rng.chance(0.35) }
  for edit charger in depot.chargers {
    if rng.chance(0.5) { continue }
    start = rng.below(quarters / 2)
    charger.outages.push(Span { start, end: rng.between(start + 1, quarters) })
  }

  depot
}

// Most chargers get a minimum, and some are just on or off.
pub fn add_minimums(edit rng: random.Rng, edit depot: Depot) {
  for edit charger in depot.chargers { charger.min_watts = charger.max_watts * rng.below(5) / 4 }
}

pub fn add_some_power(edit rng: random.Rng, edit depot: Depot) {
  depot.limit_watts += rng.below(8_000)
}

// About half of the vans get a reserve.
pub fn add_some_reserves(edit rng: random.Rng, edit depot: Depot) {
  for edit van in depot.vans { van.reserve_wh = rng.below(2) * 1_000 }
}

// An ordinary night in miniature, of 12 quarters. Each van has to charge into the slow part of its
// curve, and the site can't run its three chargers at once.
pub fn ordinary_depot(edit rng: random.Rng) -> Depot {
  vans = List.filled_by(4, _ => Van {
    ..plain_van(rng.below(3), rng.between(10, 12), 0),
    battery: Battery {
      capacity_wh: 6_000,
      start_wh: rng.between(2_000, 4_000),
      slows_at_wh: 4_800,
      max_watts: rng.between(3, 4) * 1_000,
      watts_when_full: 400,
      efficiency_percent: 90,
    },
    route_wh: rng.between(4_300, 5_500),
    reserve_wh: 600,
  })

  plain_depot(
    "...aaaaa....",
    vans,
    chargers: 3,
    spare_watts: rng.between(6_500, 10_000),
    max_changes: 2,
  )
}

// A night of 14 hours, built around a hidden plan in which each charger serves three vans in turn.
// The routes need `percent` of what that plan delivers, and the attendant has no change to spare.
pub fn solvable_depot(edit rng: random.Rng, charger_count: Size, percent: Int) -> Depot {
  var vans = List<Van>(), chargers = List<Charger>(), supply = 0
  for _ in 0..charger_count {
    rating = if rng.chance(0.5) { 7_400 } else { 11_000 }
    watts = rating * 3 / 4
    chargers.push(Charger { name: "charger", max_watts: rating })
    supply += watts
    turns = [rng.below(6), rng.between(16, 22), rng.between(32, 39), rng.between(50, 56)]
    for turn in 0..3 {
      var van = plain_van(
        if turn == 0 { turns[0] } else { rng.below(16) },
        if turn == 2 { turns[3] } else { rng.between(46, 56) },
        0,
      )
      van.battery = Battery {
        ..van.battery,
        start_wh: rng.below(15_000),
        slows_at_wh: 40_000,
        max_watts: 11_000,
        watts_when_full: 1_100,
        efficiency_percent: 90,
      }

      var drawn = 0
      for _ in turns[turn]..turns[turn + 1] {
        drawn += min(watts, van.battery.curve().intake(drawn))
      }

      van.route_wh = van.battery.charge_after(drawn * percent / 100)
      vans.push(van)
    }
  }

  rng.shuffle(edit vans)
  Depot {
    limit_watts: supply + 5_000,
    quarters: List.filled_by(56, quarter => Quarter {
      building_watts: 5_000,
      is_attended: 16 <= quarter < 40,
    }),
    chargers,
    vans,
    attendant: Attendant { max_changes: 2 * charger_count, max_changes_per_quarter: charger_count },
  }
}

pub const small_night = `
  {
    "start": "2027-01-08T23:30", "time_zone": "Europe/London", "site_limit_watts": 10000,
    "building": [{"from": "23:30", "watts": 5000}, {"from": "00:05", "watts": 1000}],
    "prices": [{"from": "23:30", "per_kwh": 0.3}, {"from": "00:30", "per_kwh": 0.1}],
    "attendant": {"hours": [{"from": "00:10", "to": "00:45"}], "max_changes": 2},
    "chargers": [{"name": "A", "max_watts": 8000}],
    "models": [{"name": "Box", "battery_kwh": 50, "wh_per_km": 250, "max_watts": 11000}],
    "vans": [
      {"name": "Ash", "model": "Box", "returns": "23:35", "battery_percent": 10,
        "leaves": "01:40", "route_km": 30},
      {"name": "Elm", "model": "box", "returns": "00:00", "battery_percent": 20,
        "leaves": "01:30", "route_km": 68}
    ]
  }
  `
