// The manager's description of a night, as it's written in JSON. README.md explains each field.
import json { Json }
import zone
import ./battery { Efficiency, Watts }
import ./timeline { ClockTime, is_on_quarter }

pub type Price = Decimal(6) where -1_000_000 <= it <= 1_000_000

type Name = Text where not it.is_blank(), "can't be blank"
type PrintedName = Name where not is_dash(it), "can't be just a dash, which the plan uses for none"
pub type Percent = Decimal(2) where 0 <= it <= 100
type BatteryKwh = Decimal(3) where 0.001 <= it <= 10_000
type Kilometers = Decimal(3) where 0 <= it <= 1_000_000
type WhPerKm = Int where 1 <= it <= 1_000_000
type Start = zone.LocalTime where is_on_quarter(it.time), "must be on a quarter hour"
type QuarterTime = ClockTime where is_on_quarter(it), "must be on a quarter hour"

fn is_dash(name: Str) -> Bool {
  (before, some(after)) = name.cut('-') else return false
  before.is_blank() and after.is_blank()
}

pub data Form {
  start: Start,
  time_zone: Text,
  site_limit_watts: Watts,
  reserve_percent: Percent = 0,
  building: List<BuildingUse>,
  prices: List<Rate>,
  attendant: Attendant = Attendant { hours: [], max_changes: 0 },
  chargers: List<Charger>,
  models: List<Model>,
  vans: List<Van>,
  now: Now? = none,
}

pub Form is Json

pub data BuildingUse { from: ClockTime, watts: Watts }
pub data Rate { from: QuarterTime, per_kwh: Price }
pub data Period { from: ClockTime, to: ClockTime }
pub data Attendant { hours: List<Period>, max_changes: Size, max_changes_per_quarter: Size? = none }

pub data Charger {
  name: PrintedName,
  max_watts: Watts,
  min_watts: Watts = 0,
  out_of_service: List<Period> = [],
} where min_watts <= max_watts, "has a min_watts that's above its max_watts"

pub data Model {
  name: Name,
  battery_kwh: BatteryKwh,
  wh_per_km: WhPerKm,
  max_watts: Watts,
  slows_at_percent: Percent = 80,
  watts_when_full: Watts? = none,
  efficiency_percent: Efficiency = 90,
} where (watts_when_full else 0) <= max_watts, "has a watts_when_full that's above its max_watts"

pub data Van {
  name: PrintedName,
  model: Name,
  returns: ClockTime,
  battery_percent: Percent,
  leaves: ClockTime,
  route_km: Kilometers,
  priority: Bool = false,
}

// How things stand, for a replan.
pub data Now { time: QuarterTime, changes_made: Size = 0, vans: List<ParkedVan> = [] }
pub data ParkedVan { name: Name, battery_percent: Percent, charger: Name? = none }

pub fn Form.parked_vans(self) -> [ParkedVan] {
  if @now is some(now) { now.vans } else { [] }
}
