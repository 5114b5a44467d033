import tzdata

fn in_london(start: Str) -> Timeline? {
  Timeline.new(try tzdata.load("Europe/London"), LocalTime.read(start) else panic("that's a time"))
}

fn clock(text: Str) -> ClockTime { time.TimeOfDay.parse(text) else panic("that's a time") }

fn Timeline.bounds(self, text: Str) -> (Int, Int) {
  (@earliest(@beginning(clock(text))), @latest(@beginning(clock(text))))
}

test "times run on past midnight" {
  night = in_london("2027-01-08T18:00") else panic("it exists")
  expect night.bounds("18:00") == (0, 0)
  expect night.bounds("06:10") == (730, 730)
  expect night.earliest(night.ending(clock("18:00"))) == 1_440
  expect night.quarter_label(25) == "00:15"
  expect night.date_label() == "Fri 8 Jan 2027"
}

test "the night is an hour shorter when the clocks go forward" {
  night = in_london("2027-03-27T18:00") else panic("it exists")
  expect night.bounds("06:00") == (660, 660)
  expect night.bounds("01:30") == (420, 420)
  expect night.label(420) == "02:00"
  expect in_london("2027-03-28T01:30") is none
}

test "an hour comes twice when the clocks go back" {
  night = in_london("2027-10-30T18:00") else panic("it exists")
  expect night.bounds("06:00") == (780, 780)
  expect night.bounds("01:30") == (450, 510)
  expect [419, 450, 510, 540].map(minute => night.label(minute))
    == ["00:59", "01:30 BST", "01:30 GMT", "02:00"]
}

test "a start that comes twice is the first of the two" {
  night = in_london("2027-10-31T01:30") else panic("it exists")
  expect night.bounds("01:30") == (0, 60)
  expect night.bounds("02:00") == (90, 90)
  expect night.bounds("01:15") == (1_485, 1_485)
}

test "the rest of a night counts its own minutes, but keeps the night's times and date" {
  rest = in_london("2027-10-30T18:00")?.rest_from(clock("00:30")) else panic("it exists")
  expect rest.bounds(each("18:00", "23:59", "00:30")) == (0, 0)
  expect rest.bounds("01:30") == (60, 120)
  expect [0, 60, 120].map(minute => rest.label(minute)) == ["00:30", "01:30 BST", "01:30 GMT"]
  expect rest.date_label() == "Sat 30 Oct 2027"
}

test "a night has no rest from a time that's skipped or comes twice" {
  night = in_london(each("2027-03-27T18:00", "2027-10-30T18:00")) else panic("it exists")
  expect night.rest_from(clock(each("01:00", "01:45"))) is none
  unique = each("18:00", "00:45", "02:00", "17:45")
  expect night.rest_from(clock(unique))?.label(0) == unique
}

// The proofs take these readings as given.
test "each minute's reading is the time that's printed for it, wherever the clocks change" {
  (name, date) = each(
    ("Europe/London", "2027-10-30"),
    ("America/New_York", "2027-03-13"),
    ("America/Santiago", "2027-04-03"),     // back at midnight
    ("Australia/Lord_Howe", "2027-10-02"),  // forward by half an hour
  )

  local_zone = tzdata.load(name) else panic("that's a zone")
  start = LocalTime.read("{date}T18:00") else panic("that's a time")
  night = Timeline.new(local_zone, start) else panic("it exists")
  expect Int(night.readings[1_000]) != 1_000
  for minute in 0..1_500 by 7 {
    shown = (18 * 60 + Int(night.readings[minute])) % (24 * 60)
    expect night.label(minute).starts_with("{(shown / 60).zero_pad(2)}:{(shown % 60).zero_pad(2)}")
  }
}
