// The manager's file, for tests that run the whole command. It's apart from form.stet so that it
// can hold what the command refuses, and so that a slip in a field's name there can't change it
// too.
import json { Json }

// A field that's none is left out of the file.
pub data NightFile {
  start: Text = "2027-01-08T17:00",
  time_zone: Text = "Europe/London",
  site_limit_watts: Int = 30_000,
  reserve_percent: Int? = none,
  building: List<Use> = [Use { from: "17:00", watts: 0 }],
  prices: List<Rate> = [Rate { from: "17:00", per_kwh: 0.2 }],
  attendant: Attendant? = none,
  chargers: List<Charger> = [Charger { name: "A" }],
  models: List<Model> = [large_model],
  vans: List<Van> = [],
  now: Now? = none,
}

pub NightFile is Json

pub data Use { from: Text, watts: Int }
pub data Rate { from: Text, per_kwh: F64 }
pub data Period { from: Text, to: Text }
pub data Attendant { hours: List<Period>, max_changes: Int, max_changes_per_quarter: Int? = none }

pub data Charger {
  name: Text,
  max_watts: Int = 10_000,
  min_watts: Int? = none,
  out_of_service: List<Period>? = none,
}

pub data Model {
  name: Text = "Van",
  battery_kwh: Int,
  wh_per_km: Int,
  max_watts: Int,
  slows_at_percent: Int? = none,
  efficiency_percent: Int? = none,
}

pub data Van {
  name: Text,
  model: Text = "Van",
  returns: Text,
  battery_percent: Int,
  leaves: Text,
  route_km: Int,
  priority: Bool? = none,
}

pub data Now { time: Text, changes_made: Int? = none, vans: List<Parked> }
pub data Parked { name: Text, battery_percent: Int, charger: Text? = none }

// 1% of its battery is 1 kWh, or 4 km. It loses nothing.
pub const large_model = Model {
  battery_kwh: 100,
  wh_per_km: 250,
  max_watts: 11_000,
  efficiency_percent: 100,
}

// 1% of its battery is 0.5 kWh, or 2.5 km. It loses nothing, and never slows.
pub const small_model = Model {
  battery_kwh: 50,
  wh_per_km: 200,
  max_watts: 10_000,
  slows_at_percent: 100,
  efficiency_percent: 100,
}
