// These tests run the real main on a simulated machine.
import server/scenarios { CommandResult, run_command, start_command }
import ./samples { small_night }

fn with_tool(scene: fn()) {
  scenarios.run(main, autostart: false, files: [("night.json", small_night)], scene)
}

// Ash needs 2.5 kWh and Elm 7 kWh, which at 90% are 11,112 and 31,112 watt-quarters. The last
// possible swap is at 00:30, so only one of them can have the cheap rate.
const small_plan = """
  CHARGING PLAN FOR FRI 8 JAN 2027
  Vans ready     2 of 2
  Energy bought  10.55 kWh
  Cost           1.61
  Peak draw      10000 W of 10000 W, counting the building

  CHARGER SETTINGS
  Charger  From   To     Watts  Van
  A        23:30  23:45      0  Ash
  A        23:45  00:15   5000  Ash
  A        00:15  00:30   1112  Ash
  A        00:30  01:15   8000  Elm
  A        01:15  01:30   7112  Elm
  A        01:30  01:45      0  -

  DRIVERS ON RETURN
  Van  Returns  Plug into
  Ash  23:35    A
  Elm  00:00    -

  ATTENDANT'S SWAP LIST
  Time   Charger  Unplug  Plug in
  00:30  A        Ash     Elm

  CHARGE AT DEPARTURE
  Van  Leaves  Battery     Charge      Route  Status
  Ash  01:40       15%   7.50 kWh   7.50 kWh  ready
  Elm  01:30       34%  17.00 kWh  17.00 kWh  ready

  """

test "the whole plan for a small night" with scenarios {
  with_tool(() => {
    expect run_command("night.json") == CommandResult { stdout: small_plan }
  })
}

// No night is known to need the fallback, so this stands in for main on one that does.
fn main_with_fallback() -> u8 {
  tonight = Night.read(small_night) catch _ { panic("the sample is valid") }
  chosen = planner.plan(tonight.depot, tonight.prices.map(price => price.units))
  print_plan(tonight, Plan { ..chosen, is_fallback: true })
}

test "a plan made without prices is printed, with a warning" with scenarios {
  scenarios.run(main_with_fallback, autostart: false, () => {
    expect run_command("") == CommandResult {
      stdout: small_plan,
      stderr: "vancharge: warning: planned without prices, as the cheaper plan took charge from a van\n",
    }
  })
}

test "a short van is named, and the plan is still printed" with scenarios {
  with_tool(() => {
    unattended =
      run_command("-", input: small_night.replace(`"max_changes": 2`, `"max_changes": 0`))
    expect (unattended.exit_code, unattended.stderr) == (1, "vancharge: 1 van will be short\n")
    expect unattended.stdout.contains("1 of 2, with 1 SHORT\n")
    expect unattended.stdout.contains("SWAP LIST\nNone\n")
    expect unattended.stdout.contains(
      "Ash  01:40       10%   5.00 kWh   7.50 kWh  SHORT by 2.50 kWh\n"
    )

    too_far = run_command("-", input: small_night.replace(`"route_km": 68`, `"route_km": 201`))
    expect too_far.exit_code == 1 and too_far.stdout.contains("kWh (battery too small)\n")

    urgent = run_command("-", input: small_night.replace(": 68", `: 201, "priority": true`))
    expect urgent.stdout.contains("kWh (battery too small) (priority)\n")
  })
}

test "a van that only misses its reserve isn't short" with scenarios {
  with_tool(() => {
    run = run_command("-", input: small_night.replace(`"start"`, `"reserve_percent": 50, "start"`))
    expect run.exit_code == 0 and run.stdout.count("ready (reserve not met)\n") == 2
  })
}

test "when the clocks go back, no driver is sent to a charger that's still taken" with scenarios {
  // Elm returns at 01:10, and Ash leaves at 01:40. Both times come twice.
  overlapping = small_night
    .replace("01-08", "10-30")
    .replace(`"max_changes": 2`, `"max_changes": 0`)
    .replace("00:00", "01:10")
    .replace("01:30", "04:00")
  with_tool(() => {
    expect run_command("-", input: overlapping).stdout.contains("1 of 2, with 1 SHORT\n")
  })
}

test "a night with no vans needs nothing" with scenarios {
  with_tool(() => {
    empty = run_command("-", input: small_night.cut_text(`"vans"`).0 + `"vans": []}`)
    expect empty.exit_code == 0 and empty.stdout.count("None\n") == 4
  })
}

test "input that can't be used gets no plan" with scenarios {
  with_tool(() => {
    expect run_command("x")
      == CommandResult { exit_code: 2, stderr: "vancharge: \"x\": no such file or folder\n" }
    expect run_command("-", input: small_night.replace("Elm", "Ash"))
      == CommandResult { exit_code: 2, stderr: "vancharge: \"vans[1].name\": is used twice\n" }
    expect run_command("").exit_code == 2
    expect run_command("--help").stdout.contains("usage")
  })
}

test "a reader that goes away ends the tool with 141" with scenarios {
  with_tool(() => {
    process = start_command("night.json")
    process.close_output()
    expect process.wait_for_exit(1m) == 141
  })
}

// The nights below share these fields.
const evening = `
  "start": "2027-01-08T18:00", "time_zone": "Europe/London",
  "building": [{"from": "18:00", "watts": 16000}, {"from": "22:00", "watts": 4000}],
  "prices": [{"from": "18:00", "per_kwh": 0.3}, {"from": "00:30", "per_kwh": 0.1},
    {"from": "03:00", "per_kwh": 0.2}],
  "models": [{"name": "Van", "battery_kwh": 50, "wh_per_km": 200, "max_watts": 10000,
    "slows_at_percent": 100, "efficiency_percent": 100}],
  `

fn expect_plan(fields: Str, exit_code: Int, expected: Str) {
  with_tool(() => {
    run = run_command("-", input: `{` + evening + fields + `}`)
    expect run.stdout == expected
    expect run.exit_code == exit_code and not run.stderr.contains("warning")
  })
}

test "a van is plugged in to wait, and stays on a charger that goes out of service" with scenarios {
  fields = `
    "site_limit_watts": 20000,
    "chargers": [
      {"name": "A", "max_watts": 10000,
        "out_of_service": [{"from": "23:00", "to": "00:00"}, {"from": "01:10", "to": "01:50"}]}
    ],
    "vans": [
      {"name": "Elm", "model": "Van", "returns": "23:30", "battery_percent": 10,
        "leaves": "03:00", "route_km": 150}
    ]
    `
  expected = """
    CHARGING PLAN FOR FRI 8 JAN 2027
    Vans ready     0 of 1, with 1 SHORT
    Energy bought  20.00 kWh
    Cost           3.00
    Peak draw      16000 W of 20000 W, counting the building

    CHARGER SETTINGS
    Charger  From   To     Watts  Van
    A        18:00  23:30      0  -
    A        23:30  00:00      0  Elm
    A        00:00  01:00  10000  Elm
    A        01:00  02:00      0  Elm
    A        02:00  03:00  10000  Elm

    DRIVERS ON RETURN
    Van  Returns  Plug into
    Elm  23:30    A

    ATTENDANT'S SWAP LIST
    None

    CHARGE AT DEPARTURE
    Van  Leaves  Battery     Charge      Route  Status
    Elm  03:00       50%  25.00 kWh  30.00 kWh  SHORT by 5.00 kWh

    """
  expect_plan(fields, 1, expected)
}

test "a replan starts from how things stand, without the vans that have left" with scenarios {
  fields = `
    "site_limit_watts": 20000,
    "attendant": {"hours": [{"from": "21:00", "to": "03:00"}], "max_changes": 3},
    "chargers": [{"name": "A", "max_watts": 10000}],
    "vans": [
      {"name": "Oak", "model": "Van", "returns": "18:00", "battery_percent": 80,
        "leaves": "00:30", "route_km": 100},
      {"name": "Elm", "model": "Van", "returns": "18:30", "battery_percent": 10,
        "leaves": "04:00", "route_km": 200},
      {"name": "Birch", "model": "Van", "returns": "19:00", "battery_percent": 22,
        "leaves": "04:00", "route_km": 150}
    ],
    "now": {"time": "01:00", "changes_made": 2, "vans": [
      {"name": "Elm", "battery_percent": 60, "charger": "A"},
      {"name": "Birch", "battery_percent": 20}
    ]}
    `
  expected = """
    CHARGING PLAN FOR FRI 8 JAN 2027, FROM 01:00
    Vans ready     2 of 2
    Energy bought  30.00 kWh
    Cost           4.00
    Peak draw      14000 W of 20000 W, counting the building

    CHARGER SETTINGS
    Charger  From   To     Watts  Van
    A        01:00  02:00  10000  Elm
    A        02:00  04:00  10000  Birch

    DRIVERS ON RETURN
    None

    ATTENDANT'S SWAP LIST
    Time   Charger  Unplug  Plug in
    02:00  A        Elm     Birch

    CHARGE AT DEPARTURE
    Van    Leaves  Battery     Charge      Route  Status
    Elm    04:00       80%  40.00 kWh  40.00 kWh  ready
    Birch  04:00       60%  30.00 kWh  30.00 kWh  ready

    """
  expect_plan(fields, 0, expected)
}

test "with no changes left, only a returning driver plugs in" with scenarios {
  fields = `
    "site_limit_watts": 20000,
    "attendant": {"hours": [{"from": "21:00", "to": "03:00"}], "max_changes": 3},
    "chargers": [{"name": "A", "max_watts": 10000}, {"name": "B", "max_watts": 10000}],
    "vans": [
      {"name": "Elm", "model": "Van", "returns": "18:30", "battery_percent": 10,
        "leaves": "04:00", "route_km": 200},
      {"name": "Birch", "model": "Van", "returns": "19:00", "battery_percent": 20,
        "leaves": "04:00", "route_km": 150},
      {"name": "Maple", "model": "Van", "returns": "01:20", "battery_percent": 10,
        "leaves": "04:00", "route_km": 150}
    ],
    "now": {"time": "01:00", "changes_made": 4, "vans": [
      {"name": "Elm", "battery_percent": 80, "charger": "A"},
      {"name": "Birch", "battery_percent": 20}
    ]}
    `
  expected = """
    CHARGING PLAN FOR FRI 8 JAN 2027, FROM 01:00
    Vans ready     2 of 3, with 1 SHORT
    Energy bought  25.00 kWh
    Cost           3.50
    Peak draw      14000 W of 20000 W, counting the building

    CHARGER SETTINGS
    Charger  From   To     Watts  Van
    A        01:00  04:00      0  Elm
    B        01:00  01:15      0  -
    B        01:15  01:30      0  Maple
    B        01:30  04:00  10000  Maple

    DRIVERS ON RETURN
    Van    Returns  Plug into
    Maple  01:20    B

    ATTENDANT'S SWAP LIST
    None

    CHARGE AT DEPARTURE
    Van    Leaves  Battery     Charge      Route  Status
    Elm    04:00       80%  40.00 kWh  40.00 kWh  ready
    Birch  04:00       20%  10.00 kWh  30.00 kWh  SHORT by 20.00 kWh
    Maple  04:00       60%  30.00 kWh  30.00 kWh  ready

    """
  expect_plan(fields, 1, expected)
}

test "a van is moved off a failed charger as the replan starts" with scenarios {
  fields = `
    "site_limit_watts": 20000,
    "attendant": {"hours": [{"from": "21:00", "to": "03:00"}], "max_changes": 3},
    "chargers": [
      {"name": "A", "max_watts": 10000,
        "out_of_service": [{"from": "00:40", "to": "06:00"}]},
      {"name": "B", "max_watts": 10000}
    ],
    "vans": [
      {"name": "Elm", "model": "Van", "returns": "18:30", "battery_percent": 10,
        "leaves": "04:00", "route_km": 200}
    ],
    "now": {"time": "01:00", "changes_made": 1, "vans": [
      {"name": "Elm", "battery_percent": 20, "charger": "A"}
    ]}
    `
  expected = """
    CHARGING PLAN FOR FRI 8 JAN 2027, FROM 01:00
    Vans ready     1 of 1
    Energy bought  30.00 kWh
    Cost           4.00
    Peak draw      14000 W of 20000 W, counting the building

    CHARGER SETTINGS
    Charger  From   To     Watts  Van
    A        01:00  04:00      0  -
    B        01:00  04:00  10000  Elm

    DRIVERS ON RETURN
    None

    ATTENDANT'S SWAP LIST
    Time   Charger  Unplug  Plug in
    01:00  A        Elm     -
    01:00  B        -       Elm

    CHARGE AT DEPARTURE
    Van  Leaves  Battery     Charge      Route  Status
    Elm  04:00       80%  40.00 kWh  40.00 kWh  ready

    """
  expect_plan(fields, 0, expected)
}

test "a priority van is made ready, though two others go short" with scenarios {
  fields = `
    "site_limit_watts": 14000,
    "chargers": [
      {"name": "A", "max_watts": 10000},
      {"name": "B", "max_watts": 10000},
      {"name": "C", "max_watts": 10000}
    ],
    "vans": [
      {"name": "Oak", "model": "Van", "returns": "18:00", "battery_percent": 10,
        "leaves": "04:00", "route_km": 100},
      {"name": "Elm", "model": "Van", "returns": "18:30", "battery_percent": 10,
        "leaves": "04:00", "route_km": 150, "priority": true},
      {"name": "Birch", "model": "Van", "returns": "19:00", "battery_percent": 10,
        "leaves": "04:00", "route_km": 100}
    ],
    "now": {"time": "02:00", "vans": [
      {"name": "Oak", "battery_percent": 20, "charger": "A"},
      {"name": "Elm", "battery_percent": 20, "charger": "B"},
      {"name": "Birch", "battery_percent": 20, "charger": "C"}
    ]}
    `
  expected = """
    CHARGING PLAN FOR FRI 8 JAN 2027, FROM 02:00
    Vans ready     1 of 3, with 2 SHORT
    Energy bought  20.00 kWh
    Cost           3.00
    Peak draw      14000 W of 14000 W, counting the building

    CHARGER SETTINGS
    Charger  From   To     Watts  Van
    A        02:00  04:00      0  Oak
    B        02:00  04:00  10000  Elm
    C        02:00  04:00      0  Birch

    DRIVERS ON RETURN
    None

    ATTENDANT'S SWAP LIST
    None

    CHARGE AT DEPARTURE
    Van    Leaves  Battery     Charge      Route  Status
    Oak    04:00       20%  10.00 kWh  20.00 kWh  SHORT by 10.00 kWh
    Elm    04:00       60%  30.00 kWh  30.00 kWh  ready
    Birch  04:00       20%  10.00 kWh  20.00 kWh  SHORT by 10.00 kWh

    """
  expect_plan(fields, 1, expected)
}

test "priority gives nothing to a reserve, or to a van that can't be made ready" with scenarios {
  fields = `
    "site_limit_watts": 14000,
    "reserve_percent": 10,
    "chargers": [
      {"name": "A", "max_watts": 10000},
      {"name": "B", "max_watts": 10000},
      {"name": "C", "max_watts": 10000}
    ],
    "vans": [
      {"name": "Oak", "model": "Van", "returns": "18:00", "battery_percent": 10,
        "leaves": "04:00", "route_km": 100, "priority": true},
      {"name": "Elm", "model": "Van", "returns": "18:30", "battery_percent": 10,
        "leaves": "04:00", "route_km": 200, "priority": true},
      {"name": "Birch", "model": "Van", "returns": "19:00", "battery_percent": 10,
        "leaves": "04:00", "route_km": 150}
    ],
    "now": {"time": "02:00", "vans": [
      {"name": "Oak", "battery_percent": 40, "charger": "A"},
      {"name": "Elm", "battery_percent": 20, "charger": "B"},
      {"name": "Birch", "battery_percent": 20, "charger": "C"}
    ]}
    `
  expected = """
    CHARGING PLAN FOR FRI 8 JAN 2027, FROM 02:00
    Vans ready     2 of 3, with 1 SHORT
    Energy bought  20.00 kWh
    Cost           3.00
    Peak draw      14000 W of 14000 W, counting the building

    CHARGER SETTINGS
    Charger  From   To     Watts  Van
    A        02:00  04:00      0  Oak
    B        02:00  04:00      0  Elm
    C        02:00  04:00  10000  Birch

    DRIVERS ON RETURN
    None

    ATTENDANT'S SWAP LIST
    None

    CHARGE AT DEPARTURE
    Van    Leaves  Battery     Charge      Route  Status
    Oak    04:00       40%  20.00 kWh  20.00 kWh  ready (reserve not met)
    Elm    04:00       20%  10.00 kWh  40.00 kWh  SHORT by 30.00 kWh (priority)
    Birch  04:00       60%  30.00 kWh  30.00 kWh  ready (reserve not met)

    """
  expect_plan(fields, 1, expected)
}

// One van on a charger of 10,000 W, with a cheap hour from 01:00. Its route takes 40%.
fn one_van_night(min_watts: Int, battery_percent: Int) -> Text {
  night = `
    {"start": "2027-01-08T18:00", "time_zone": "Europe/London", "site_limit_watts": 40000,
    "building": [{"from": "18:00", "watts": 4000}],
    "prices": [{"from": "18:00", "per_kwh": 0.3}, {"from": "01:00", "per_kwh": 0.1},
      {"from": "02:00", "per_kwh": 0.2}],
    "chargers": [{"name": "A", "max_watts": 10000, "min_watts": LEAST}],
    "models": [{"name": "Van", "battery_kwh": 50, "wh_per_km": 200, "max_watts": 10000,
      "slows_at_percent": 100, "efficiency_percent": 100}],
    "vans": [{"name": "Elm", "model": "Van", "returns": "18:00", "battery_percent": PERCENT,
      "leaves": "04:00", "route_km": 100}]}
    `
  night.replace("LEAST", "{min_watts}").replace("PERCENT", "{battery_percent}")
}

fn expect_ready(night: Str, expected: Str) {
  with_tool(() => {
    expect run_command("-", input: night) == CommandResult { stdout: expected }
  })
}

test "a van that needs less than its charger's minimum gets the minimum" with scenarios {
  expected = """
    CHARGING PLAN FOR FRI 8 JAN 2027
    Vans ready     1 of 1
    Energy bought  1.00 kWh
    Cost           0.10
    Peak draw      8000 W of 40000 W, counting the building

    CHARGER SETTINGS
    Charger  From   To     Watts  Van
    A        18:00  01:00      0  Elm
    A        01:00  01:15   4000  Elm
    A        01:15  04:00      0  Elm

    DRIVERS ON RETURN
    Van  Returns  Plug into
    Elm  18:00    A

    ATTENDANT'S SWAP LIST
    None

    CHARGE AT DEPARTURE
    Van  Leaves  Battery     Charge      Route  Status
    Elm  04:00       41%  20.50 kWh  20.00 kWh  ready

    """
  expect_ready(one_van_night(4_000, 39), expected)
}

test "a charger whose minimum is its rating is on or off" with scenarios {
  expected = """
    CHARGING PLAN FOR FRI 8 JAN 2027
    Vans ready     1 of 1
    Energy bought  12.50 kWh
    Cost           1.50
    Peak draw      14000 W of 40000 W, counting the building

    CHARGER SETTINGS
    Charger  From   To     Watts  Van
    A        18:00  01:00      0  Elm
    A        01:00  02:15  10000  Elm
    A        02:15  04:00      0  Elm

    DRIVERS ON RETURN
    Van  Returns  Plug into
    Elm  18:00    A

    ATTENDANT'S SWAP LIST
    None

    CHARGE AT DEPARTURE
    Van  Leaves  Battery     Charge      Route  Status
    Elm  04:00       43%  21.50 kWh  20.00 kWh  ready

    """
  expect_ready(one_van_night(10_000, 18), expected)
}

test "a reserve is finished at the minimum too, once the other quarters are down to it"
    with scenarios {
  expected = """
    CHARGING PLAN FOR FRI 8 JAN 2027
    Vans ready     1 of 1
    Energy bought  4.00 kWh
    Cost           0.40
    Peak draw      12000 W of 40000 W, counting the building

    CHARGER SETTINGS
    Charger  From   To     Watts  Van
    A        18:00  01:00      0  Elm
    A        01:00  01:30   8000  Elm
    A        01:30  04:00      0  Elm

    DRIVERS ON RETURN
    Van  Returns  Plug into
    Elm  18:00    A

    ATTENDANT'S SWAP LIST
    None

    CHARGE AT DEPARTURE
    Van  Leaves  Battery     Charge      Route  Status
    Elm  04:00       52%  26.00 kWh  20.00 kWh  ready

    """
  expect_ready(
    one_van_night(8_000, 44).replace(`"start"`, `"reserve_percent": 10, "start"`),
    expected,
  )
}

test "the latest of the other quarters is turned down to make up for the minimum" with scenarios {
  expected = """
    CHARGING PLAN FOR FRI 8 JAN 2027
    Vans ready     1 of 1
    Energy bought  10.50 kWh
    Cost           1.15
    Peak draw      14000 W of 40000 W, counting the building

    CHARGER SETTINGS
    Charger  From   To     Watts  Van
    A        18:00  01:00      0  Elm
    A        01:00  01:45  10000  Elm
    A        01:45  02:00   8000  Elm
    A        02:00  02:15   4000  Elm
    A        02:15  04:00      0  Elm

    DRIVERS ON RETURN
    Van  Returns  Plug into
    Elm  18:00    A

    ATTENDANT'S SWAP LIST
    None

    CHARGE AT DEPARTURE
    Van  Leaves  Battery     Charge      Route  Status
    Elm  04:00       40%  20.00 kWh  20.00 kWh  ready

    """
  expect_ready(one_van_night(4_000, 19), expected)
}

test "a replan keeps each charger's own minimum" with scenarios {
  chargers_and_vans = `
    "chargers": [
      {"name": "A", "max_watts": 10000, "min_watts": 4000},
      {"name": "B", "max_watts": 10000},
      {"name": "C", "max_watts": 10000, "min_watts": 4000}
    ],
    "models": [{"name": "Van", "battery_kwh": 50, "wh_per_km": 200, "max_watts": 10000,
      "slows_at_percent": 100, "efficiency_percent": 100}],
    "vans": [
      {"name": "Elm", "model": "Van", "returns": "18:00", "battery_percent": 10,
        "leaves": "04:00", "route_km": 100},
      {"name": "Birch", "model": "Van", "returns": "18:00", "battery_percent": 10,
        "leaves": "04:00", "route_km": 100},
      {"name": "Oak", "model": "Van", "returns": "18:00", "battery_percent": 10,
        "leaves": "04:00", "route_km": 100}
    ],
    "now": {"time": "00:00", "vans": [
      {"name": "Elm", "battery_percent": 39, "charger": "A"},
      {"name": "Birch", "battery_percent": 39, "charger": "B"},
      {"name": "Oak", "battery_percent": 40, "charger": "C"}
    ]}
    `
  expected = """
    CHARGING PLAN FOR FRI 8 JAN 2027, FROM 00:00
    Vans ready     3 of 3
    Energy bought  1.50 kWh
    Cost           0.15
    Peak draw      10000 W of 40000 W, counting the building

    CHARGER SETTINGS
    Charger  From   To     Watts  Van
    A        00:00  01:00      0  Elm
    A        01:00  01:15   4000  Elm
    A        01:15  04:00      0  Elm
    B        00:00  01:00      0  Birch
    B        01:00  01:15   2000  Birch
    B        01:15  04:00      0  Birch
    C        00:00  04:00      0  Oak

    DRIVERS ON RETURN
    None

    ATTENDANT'S SWAP LIST
    None

    CHARGE AT DEPARTURE
    Van    Leaves  Battery     Charge      Route  Status
    Elm    04:00       41%  20.50 kWh  20.00 kWh  ready
    Birch  04:00       40%  20.00 kWh  20.00 kWh  ready
    Oak    04:00       40%  20.00 kWh  20.00 kWh  ready

    """
  site = one_van_night(0, 0).cut_text(`"chargers"`).0
  expect_ready(site + chargers_and_vans + `}`, expected)
}

test "a minimum that's negative or above the rating gets no plan" with scenarios {
  with_tool(() => {
    run = run_command("-", input: one_van_night(each(-1, 10_001), 39))
    expect run.exit_code == 2 and run.stdout.is_empty() and run.stderr.contains("min_watts")
  })
}

test "a van is named as short if the site or its battery can't take the minimum" with scenarios {
  night = each(
    one_van_night(4_000, 39).replace("40000", "7999"),
    one_van_night(4_000, 39).replace(`200, "max_watts": 10000`, `200, "max_watts": 3999`),
    one_van_night(4_000, 99).replace(`"route_km": 100`, `"route_km": 250`),
  )

  with_tool(() => {
    run = run_command("-", input: night)
    expect run.exit_code == 1 and run.stdout.contains("Energy bought  0.00 kWh\n")
    expect run.stdout.contains("SHORT by 0.50 kWh\n")
  })
}

// One van that needs an hour on one charger.
fn named_night(charger: Str, van: Str) -> Text {
  night = `
    {"start": "2027-01-08T17:00", "time_zone": "Europe/London", "site_limit_watts": 30000,
    "building": [{"from": "17:00", "watts": 0}], "prices": [{"from": "17:00", "per_kwh": 0.2}],
    "chargers": [{"name": "CHARGER", "max_watts": 10000}],
    "models": [{"name": "M", "battery_kwh": 100, "wh_per_km": 250, "max_watts": 11000,
      "efficiency_percent": 100}],
    "vans": [{"name": "VAN", "model": "M", "returns": "18:00", "battery_percent": 20,
      "leaves": "20:00", "route_km": 120}]}
    `
  night.replace("CHARGER", charger).replace("VAN", van)
}

test "a charger or a van whose name is just a dash gets no plan" with scenarios {
  (night, field) =
    each((named_night("-", "Elm"), `"chargers[0].name"`), (named_night("A", "-"), `"vans[0].name"`))

  with_tool(() => {
    run = run_command("-", input: night)
    expect run.exit_code == 2 and run.stdout.is_empty() and run.stderr.contains(field)
  })
}

test "any other name may have a dash" with scenarios {
  expected = """
    CHARGING PLAN FOR FRI 8 JAN 2027
    Vans ready     1 of 1
    Energy bought  10.00 kWh
    Cost           2.00
    Peak draw      10000 W of 30000 W, counting the building

    CHARGER SETTINGS
    Charger  From   To     Watts  Van
    A-1      17:00  18:00      0  -
    A-1      18:00  19:00  10000  -Elm
    A-1      19:00  20:00      0  -Elm

    DRIVERS ON RETURN
    Van   Returns  Plug into
    -Elm  18:00    A-1

    ATTENDANT'S SWAP LIST
    None

    CHARGE AT DEPARTURE
    Van   Leaves  Battery     Charge      Route  Status
    -Elm  20:00       30%  30.00 kWh  30.00 kWh  ready

    """
  expect_ready(named_night("A-1", "-Elm"), expected)
}

// Elm and Oak share 13,000 W, on chargers that need 4,100 W to run.
const two_vans = `
  {"start": "2027-01-08T17:00", "time_zone": "Europe/London", "site_limit_watts": 13000,
  "building": [{"from": "17:00", "watts": 0}], "prices": [{"from": "17:00", "per_kwh": 0.2}],
  "chargers": [{"name": "A", "max_watts": 11000, "min_watts": 4100},
    {"name": "B", "max_watts": 11000, "min_watts": 4100}],
  "models": [{"name": "M", "battery_kwh": 100, "wh_per_km": 250, "max_watts": 11000,
    "efficiency_percent": 100}],
  "vans": [
    {"name": "Elm", "model": "M", "returns": "22:00", "battery_percent": 10,
      "leaves": "04:00", "route_km": 160},
    {"name": "Oak", "model": "M", "returns": "22:00", "battery_percent": 10,
      "leaves": "06:00", "route_km": 316}
  ]}
  `

fn expect_all_ready(night: Str) {
  with_tool(() => {
    run = run_command("-", input: night)
    expect (run.exit_code, run.stderr) == (0, "")
  })
}

test "two vans that share the power are ready, with a dear hour or a reserve too" with scenarios {
  expect_all_ready(
    each(
      two_vans.replace("0.2}", `0.2}, {"from": "04:00", "per_kwh": 0.5}`),
      two_vans.replace(`"start"`, `"reserve_percent": 10, "start"`),
      two_vans.replace("0.2}", "0.3}"),
    )
  )
}

test "two vans that each need half of the power are both ready" with scenarios {
  expect_all_ready(
    two_vans
      .replace("13000", "15000")
      .replace("04:00", "06:00")
      .replace("160", "272")
      .replace("316", "272")
  )
}

// A replan from 02:00, which finds Elm on A and Oak on B. Each has when it leaves, and its km.
fn late_night(site: Str, elm: (Str, Int), oak: (Str, Int)) -> Text {
  night = `
    {"start": "2027-01-08T17:00", "time_zone": "Europe/London", SITE,
    "models": [{"name": "M", "battery_kwh": 100, "wh_per_km": 250, "max_watts": 11000,
      "efficiency_percent": 100}],
    "vans": [
      {"name": "Elm", "model": "M", "returns": "22:00", "battery_percent": 10, ELM},
      {"name": "Oak", "model": "M", "returns": "22:00", "battery_percent": 10, OAK}
    ],
    "now": {"time": "02:00", "vans": [
      {"name": "Elm", "battery_percent": 10, "charger": "A"},
      {"name": "Oak", "battery_percent": 10, "charger": "B"}
    ]}}
    `
  night
    .replace("SITE", site)
    .replace("ELM", "\"leaves\": \"{elm.0}\", \"route_km\": {elm.1}")
    .replace("OAK", "\"leaves\": \"{oak.0}\", \"route_km\": {oak.1}")
}

test "a van waits for a dear hour, if only that lets both be ready" with scenarios {
  site = `
    "site_limit_watts": 12000,
    "building": [{"from": "17:00", "watts": 3000}, {"from": "02:45", "watts": 0}],
    "prices": [{"from": "17:00", "per_kwh": 0.2}, {"from": "02:15", "per_kwh": 0.5}],
    "chargers": [{"name": "A", "max_watts": 11000, "min_watts": 6000},
      {"name": "B", "max_watts": 11000, "min_watts": 4000}]
    `
  expected = """
    CHARGING PLAN FOR FRI 8 JAN 2027, FROM 02:00
    Vans ready     2 of 2
    Energy bought  21.25 kWh
    Cost           9.95
    Peak draw      12000 W of 12000 W, counting the building

    CHARGER SETTINGS
    Charger  From   To     Watts  Van
    A        02:00  02:45      0  Elm
    A        02:45  03:30   8000  Elm
    A        03:30  04:00      0  -
    B        02:00  02:45   9000  Oak
    B        02:45  03:30   4000  Oak
    B        03:30  04:00  11000  Oak

    DRIVERS ON RETURN
    None

    ATTENDANT'S SWAP LIST
    None

    CHARGE AT DEPARTURE
    Van  Leaves  Battery     Charge      Route  Status
    Elm  03:30       16%  16.00 kWh  16.00 kWh  ready
    Oak  04:00       25%  25.25 kWh  25.25 kWh  ready

    """
  expect_ready(late_night(site, elm: ("03:30", 64), oak: ("04:00", 101)), expected)
}

test "the one way to share the power that readies both vans is found" with scenarios {
  site = `
    "site_limit_watts": 15000,
    "building": [{"from": "17:00", "watts": 4000}, {"from": "02:15", "watts": 0}],
    "prices": [{"from": "17:00", "per_kwh": 0.2}],
    "chargers": [{"name": "A", "max_watts": 10000, "min_watts": 6000},
      {"name": "B", "max_watts": 11000, "min_watts": 6000}]
    `
  expected = """
    CHARGING PLAN FOR FRI 8 JAN 2027, FROM 02:00
    Vans ready     2 of 2
    Energy bought  14.00 kWh
    Cost           2.80
    Peak draw      15000 W of 15000 W, counting the building

    CHARGER SETTINGS
    Charger  From   To     Watts  Van
    A        02:00  02:15      0  Elm
    A        02:15  03:00   9000  Elm
    B        02:00  02:15  11000  Oak
    B        02:15  03:00   6000  Oak

    DRIVERS ON RETURN
    None

    ATTENDANT'S SWAP LIST
    None

    CHARGE AT DEPARTURE
    Van  Leaves  Battery     Charge      Route  Status
    Elm  03:00       16%  16.75 kWh  16.75 kWh  ready
    Oak  03:00       17%  17.25 kWh  17.25 kWh  ready

    """
  expect_ready(late_night(site, elm: ("03:00", 67), oak: ("03:00", 69)), expected)
}

test "a reserve gets just the power that sharing leaves over from both routes" with scenarios {
  site = `
    "site_limit_watts": 15000, "reserve_percent": 10,
    "building": [{"from": "17:00", "watts": 4000}, {"from": "03:00", "watts": 0}],
    "prices": [{"from": "17:00", "per_kwh": 0.2}],
    "chargers": [{"name": "A", "max_watts": 10000, "min_watts": 6000},
      {"name": "B", "max_watts": 11000, "min_watts": 6000}]
    `
  expected = """
    CHARGING PLAN FOR FRI 8 JAN 2027, FROM 02:00
    Vans ready     2 of 2
    Energy bought  40.00 kWh
    Cost           8.00
    Peak draw      15000 W of 15000 W, counting the building

    CHARGER SETTINGS
    Charger  From   To     Watts  Van
    A        02:00  03:00      0  Elm
    A        03:00  04:45   9000  Elm
    A        04:45  05:00      0  -
    B        02:00  03:00  11000  Oak
    B        03:00  04:45   6000  Oak
    B        04:45  05:00  11000  Oak

    DRIVERS ON RETURN
    None

    ATTENDANT'S SWAP LIST
    None

    CHARGE AT DEPARTURE
    Van  Leaves  Battery     Charge      Route  Status
    Elm  04:45       25%  25.75 kWh  25.75 kWh  ready (reserve not met)
    Oak  05:00       34%  34.25 kWh  33.75 kWh  ready (reserve not met)

    """
  expect_ready(late_night(site, elm: ("04:45", 103), oak: ("05:00", 135)), expected)
}

// The charger can ready Oak and Ash, if Oak has a turn before Ash and another after.
const one_charger_night = `
  {"start": "2027-01-08T17:00", "time_zone": "Europe/London", "site_limit_watts": 30000,
  "building": [{"from": "17:00", "watts": 0}], "prices": [{"from": "17:00", "per_kwh": 0.2}],
  "attendant": {"hours": [{"from": "22:00", "to": "03:00"}], "max_changes": 2},
  "chargers": [{"name": "A", "max_watts": 10000}],
  "models": [{"name": "M", "battery_kwh": 100, "wh_per_km": 250, "max_watts": 11000,
    "efficiency_percent": 100}],
  "vans": [
    {"name": "Elm", "model": "M", "returns": "19:00", "battery_percent": 20,
      "leaves": "04:00", "route_km": ELM},
    {"name": "Oak", "model": "M", "returns": "19:00", "battery_percent": 20,
      "leaves": "04:00", "route_km": 280, "priority": true},
    {"name": "Ash", "model": "M", "returns": "21:00", "battery_percent": 20,
      "leaves": "02:00", "route_km": 240, "priority": true}
  ]}
  `

const one_charger_plan = """
  CHARGING PLAN FOR FRI 8 JAN 2027
  Vans ready     2 of 3, with 1 SHORT
  Energy bought  90.00 kWh
  Cost           18.00
  Peak draw      10000 W of 30000 W, counting the building

  CHARGER SETTINGS
  Charger  From   To     Watts  Van
  A        17:00  19:00      0  -
  A        19:00  22:00  10000  Oak
  A        22:00  02:00  10000  Ash
  A        02:00  04:00  10000  Oak

  DRIVERS ON RETURN
  Van  Returns  Plug into
  Elm  19:00    -
  Oak  19:00    A
  Ash  21:00    -

  ATTENDANT'S SWAP LIST
  Time   Charger  Unplug  Plug in
  22:00  A        Oak     Ash
  02:00  A        -       Oak

  CHARGE AT DEPARTURE
  Van  Leaves  Battery     Charge      Route  Status
  Elm  04:00       20%  20.00 kWh  70.00 kWh  SHORT by 50.00 kWh
  Oak  04:00       70%  70.00 kWh  70.00 kWh  ready
  Ash  02:00       60%  60.00 kWh  60.00 kWh  ready

  """

test "a van without priority gets nothing, if two priority vans need all of the charger"
    with scenarios {
  (km, expected) = each(
    ("280", "{one_charger_plan}"),
    ("200", one_charger_plan.replace("70.00 kWh  SHORT by 50.00", "50.00 kWh  SHORT by 30.00")),
  )

  with_tool(() => {
    expect run_command("-", input: one_charger_night.replace("ELM", km)) == CommandResult {
      exit_code: 1,
      stdout: expected,
      stderr: "vancharge: 1 van will be short\n",
    }
  })
}

test "nor does it have the time that they leave, if that takes a change that they need"
    with scenarios {
  night = one_charger_night
    .replace("10000", "11000")
    .replace(`"efficiency_percent": 100`, `"efficiency_percent": 90`)
    .replace("280", "230")
    .replace("240", "220")
    .replace("ELM", "280")
  with_tool(() => {
    run = run_command("-", input: night)
    expect run.stdout.contains("2 of 3, with 1 SHORT\n") and not run.stdout.contains("(priority)")
  })
}
