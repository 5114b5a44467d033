// Small depots for the other tests to build on.
import ./battery { Battery, Watts }
import ./depot { Attendant, Charger, Depot, Quarter, Span, Van }
import ./plugs { Plugs }

// An empty van that loses nothing and never slows, so 4,000 W gives it 1 kWh in a quarter hour.
pub fn plain_van(start: Int, end: Int, route_kwh: Int) -> Van {
  Van {
    name: "van",
    battery: Battery {
      capacity_wh: 50_000,
      start_wh: 0,
      slows_at_wh: 50_000,
      max_watts: 4_000,
      watts_when_full: 4_000,
      efficiency_percent: 100,
    },
    route_wh: route_kwh * 1_000,
    parked: Span { start, end },
    chargeable: Span { start, end },
  }
}

// `shifts` has a letter for each quarter, which is "a" if the attendant is there.
pub fn plain_depot(
  shifts: Str,
  take vans: List<Van>,
  chargers: Size = 1,
  spare_watts: Watts = 100_000,
  max_changes: Size = 9,
) -> Depot {
  Depot {
    limit_watts: spare_watts + 1_000,
    quarters: shifts.bytes.map(letter => Quarter {
      building_watts: 1_000,
      is_attended: letter == 'a',
    }),
    chargers: List.filled(chargers, Charger { name: "charger", max_watts: 4_000 }),
    vans,
    attendant: Attendant { max_changes, max_changes_per_quarter: max_changes },
  }
}

// Takes a word for each charger, with a van's number or a dot for each quarter, as in "00.1 .222".
pub fn drawn_plugs(drawing: Str) -> Plugs {
  words = drawing.words().list()
  Plugs {
    vans: List.filled_by(
      words[0].size,
      quarter => words.map(word => Size.of(Int(word[quarter]) - '0')),
    ),
  }
}
