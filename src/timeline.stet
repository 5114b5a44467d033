// Converts between the depot's clock and the minutes that really pass. The two differ when the
// clocks change, which they do at night.
import time
import zone { LocalTime, Zone }

pub const minutes_per_quarter = 15
const minutes_per_day = 24 * 60

// Two real days hold a day on the clock, however far it goes back.
pub const max_quarters = 2 * minutes_per_day / minutes_per_quarter

pub type ClockTime = time.TimeOfDay where it.second == 0 and it.ms == 0, "must be a whole minute"

pub fn is_on_quarter(clock: time.TimeOfDay) -> Bool {
  clock.ms_since_midnight() % (minutes_per_quarter * 60_000) == 0
}

// How many minutes the clock has advanced since the night's start.
pub type Reading = distinct Int

pub type Timeline {
  local_zone: Zone,
  start: Moment,
  start_clock: ClockTime,
  first_minute: Moment,  // real minutes count from here, which for a replan is after the start
  pub readonly last_past: Reading,  // for the minute before that
  pub readonly readings: List<Reading>,  // for each real minute
}
  claim @readings.size == max_quarters * minutes_per_quarter and Int(@readings[0]) >= 0

pub fn Timeline.new(take local_zone: Zone, local_start: LocalTime) -> Timeline? {
  claim if result is some(line) { Int(line.readings[0]) == 0 and Int(line.last_past) < 0 }

  start = match local_zone.to_moment(local_start) {
    :unique(moment) | :ambiguous(moment, _) => moment
    :skipped(_, _) => return none
  }

  readings = readings_from(local_zone, start, Reading(0))
  Timeline {
    local_zone,
    start,
    start_clock: local_start.time,
    first_minute: start,
    last_past: Reading(-1),
    readings,
  }
}

fn readings_from(local_zone: Zone, from: Moment, first: Reading) -> List<Reading> {
  List.filled_by(max_quarters * minutes_per_quarter, minute => {
    gained = local_zone.offset_at(from + 1m * minute).seconds - local_zone.offset_at(from).seconds
    Reading(Int(first) + minute + gained / 60)
  })
}

// The rest of the night, on which any earlier time falls at minute 0. Returns none if the clocks
// skip this time or show it twice.
pub fn Timeline.rest_from(self, clock: ClockTime) -> Timeline? {
  claim if result is some(rest) { rest.readings[0] == rest.beginning(clock) }

  reading = @beginning(clock)
  minute = @earliest(reading)
  if @readings[minute] != reading or @latest(reading) != minute { return none }
  first_minute = @first_minute + 1m * minute
  Timeline {
    ..self,
    first_minute,
    last_past: if minute == 0 { @last_past } else { @readings[minute - 1] },
    readings: readings_from(@local_zone, first_minute, reading),
  }
}

spec fn Timeline.is_reading_of(self, clock: ClockTime, reading: Reading) -> Bool {
  (@start_clock.hour * 60 + @start_clock.minute + Int(reading)) % (24 * 60)
    == clock.hour * 60 + clock.minute
}

// For something that begins, the start's own time of day means the start.
pub fn Timeline.beginning(self, clock: ClockTime) -> Reading {
  claim 0 <= Int(result) < 24 * 60 and @is_reading_of(clock, result)

  minutes = (clock.ms_since_midnight() - @start_clock.ms_since_midnight()) / 60_000
  Reading(minutes.floor_mod(minutes_per_day))
}

// For something that ends, it means a day later.
pub fn Timeline.ending(self, clock: ClockTime) -> Reading {
  claim 0 < Int(result) <= 24 * 60 and @is_reading_of(clock, result)

  if clock == @start_clock { Reading(minutes_per_day) } else { @beginning(clock) }
}

// The clock hasn't shown this reading yet, or jumped over it.
pub spec fn Timeline.is_before(self, reading: Reading, minute: Int) -> Bool {
  every earlier, shown in @readings {
    if earlier <= minute { shown < reading }
  }
}

// The clock has reached this reading, and won't come back to it.
pub spec fn Timeline.has_reached(self, reading: Reading, minute: Int) -> Bool {
  every later, shown in @readings {
    (if later == minute { shown >= reading }) and (if later > minute { shown > reading })
  }
}

// The first real minute at which the clock shows this reading, or jumps over it.
pub fn Timeline.earliest(self, reading: Reading) -> Int {
  claim 0 <= result < @readings.size
  claim every minute: Size { (minute < result) == @is_before(reading, minute) }

  @readings.find_where(shown => shown >= reading) else panic("the readings cover a whole day")
}

// This differs from `earliest` only for a reading that the clock shows twice.
pub fn Timeline.latest(self, reading: Reading) -> Int {
  claim 0 <= result <= @readings.size
  claim every minute: Size { (minute >= result) == @has_reached(reading, minute) }

  last = @readings.find_last_where(shown => shown <= reading) else return 0
  if @readings[last] == reading { last } else { last + 1 }
}

// The time on the clock after this many real minutes. One that comes twice also names its zone.
pub fn Timeline.label(self, minute: Int) -> Text {
  is_repeated = @earliest(@readings[minute]) != @latest(@readings[minute])
  @local_zone.format(if is_repeated { "%H:%M %Z" } else { "%H:%M" }, @first_minute + 1m * minute)
}

pub fn Timeline.quarter_label(self, quarter: Int) -> Text { @label(quarter * minutes_per_quarter) }

pub fn Timeline.date_label(self) -> Text { @local_zone.format("%a %-d %b %Y", @start) }
