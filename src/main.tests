// These tests run the real main on a simulated machine. Each night is a NightFile, and those that
// several tests vary are given just before the first of them.
import json
import server/scenarios { CommandResult, run_command, start_command }
import ./night_file {
  Attendant, Charger, Model, NightFile, Now, Parked, Period, Rate, Use, Van, small_model,
}
import ./samples { small_night }

fn with_tool(scene: fn()) {
  scenarios.run(main, autostart: false, files: [("night.json", small_night)], scene)
}

fn run_on(night: NightFile) -> CommandResult {
  var run = CommandResult {}
  with_tool(() => run = run_command("-", input: json.encode(night)))
  run
}

// All that the command gives when it prints this plan.
fn printed(plan: Str, short_vans: Int = 0) -> CommandResult {
  if short_vans == 0 { return CommandResult { stdout: plan } }
  stderr = "vancharge: {short_vans.with_noun("van", "vans")} will be short\n"
  CommandResult { exit_code: 1, stdout: plan, stderr }
}

fn is_refusal(run: CommandResult, field: Str) -> Bool {
  run.exit_code == 2 and run.stdout.is_empty() and run.stderr.contains(field)
}

// The command, its messages and its exit codes.

fn small_file() -> NightFile {
  json.decode_strict<NightFile>(small_night) catch _ { panic("the sample is valid") }
}

// Ash needs 2.5 kWh and Elm 7 kWh, which at 90% are 11,112 and 31,112 watt-quarters. The last
// possible swap is at 00:30, so only one of them can have the cheap rate.
const small_plan = """
  CHARGING PLAN FOR FRI 8 JAN 2027
  Vans ready     2 of 2
  Energy bought  10.55 kWh
  Cost           1.61
  Peak draw      10000 W of 10000 W, counting the building

  CHARGER SETTINGS
  Charger  From   To     Watts  Van
  A        23:30  23:45      0  Ash
  A        23:45  00:15   5000  Ash
  A        00:15  00:30   1112  Ash
  A        00:30  01:15   8000  Elm
  A        01:15  01:30   7112  Elm
  A        01:30  01:45      0  -

  DRIVERS ON RETURN
  Van  Returns  Plug into
  Ash  23:35    A
  Elm  00:00    -

  ATTENDANT'S SWAP LIST
  Time   Charger  Unplug  Plug in
  00:30  A        Ash     Elm

  CHARGE AT DEPARTURE
  Van  Leaves  Battery     Charge      Route  Status
  Ash  01:40       15%   7.50 kWh   7.50 kWh  ready
  Elm  01:30       34%  17.00 kWh  17.00 kWh  ready

  """

test "the whole plan for a small night" with scenarios {
  with_tool(() => {
    expect run_command("night.json") == CommandResult { stdout: small_plan }
  })
}

// No night is known to need the fallback, so this stands in for main on one that does.
fn main_with_fallback() -> u8 {
  tonight = Night.read(small_night) catch _ { panic("the sample is valid") }
  chosen = planner.plan(tonight.depot, tonight.prices.map(price => price.units))
  print_plan(tonight, Plan { ..chosen, is_fallback: true })
}

test "a plan made without prices is printed, with a warning" with scenarios {
  scenarios.run(main_with_fallback, autostart: false, () => {
    expect run_command("") == CommandResult {
      stdout: small_plan,
      stderr: "vancharge: warning: planned without prices, as the cheaper plan took charge from a van\n",
    }
  })
}

test "a short van is named, and the plan is still printed" with scenarios {
  var night = small_file()
  night.attendant = Attendant { hours: [Period { from: "00:10", to: "00:45" }], max_changes: 0 }
  unattended = run_on(night)
  expect (unattended.exit_code, unattended.stderr) == (1, "vancharge: 1 van will be short\n")
  expect unattended.stdout.contains("1 of 2, with 1 SHORT\n")
  expect unattended.stdout.contains("SWAP LIST\nNone\n")
  expect unattended.stdout.contains(
    "Ash  01:40       10%   5.00 kWh   7.50 kWh  SHORT by 2.50 kWh\n"
  )

  night = small_file()
  night.vans[1].route_km = 201
  too_far = run_on(night)
  expect too_far.exit_code == 1 and too_far.stdout.contains("kWh (battery too small)\n")

  night.vans[1].priority = true
  expect run_on(night).stdout.contains("kWh (battery too small) (priority)\n")
}

test "a van that only misses its reserve isn't short" with scenarios {
  run = run_on(NightFile { ..small_file(), reserve_percent: 50 })
  expect run.exit_code == 0 and run.stdout.count("ready (reserve not met)\n") == 2
}

test "when the clocks go back, no driver is sent to a charger that's still taken" with scenarios {
  // Elm returns at 01:10, and Ash leaves at 01:40. Both times come twice.
  var night = NightFile { ..small_file(), start: "2027-10-30T23:30" }
  night.attendant = Attendant { hours: [Period { from: "00:10", to: "00:45" }], max_changes: 0 }
  night.vans[1].returns = "01:10"
  night.vans[1].leaves = "04:00"
  expect run_on(night).stdout.contains("1 of 2, with 1 SHORT\n")
}

test "a night with no vans needs nothing" with scenarios {
  empty = run_on(NightFile { ..small_file(), vans: [] })
  expect empty.exit_code == 0 and empty.stdout.count("None\n") == 4
}

test "input that can't be used gets no plan" with scenarios {
  var twins = small_file()
  twins.vans[1].name = "Ash"
  with_tool(() => {
    expect run_command("x")
      == CommandResult { exit_code: 2, stderr: "vancharge: \"x\": no such file or folder\n" }
    expect run_command("-", input: json.encode(twins))
      == CommandResult { exit_code: 2, stderr: "vancharge: \"vans[1].name\": is used twice\n" }
    expect run_command("").exit_code == 2
    expect run_command("--help").stdout.contains("usage")
  })
}

test "a reader that goes away ends the tool with 141" with scenarios {
  with_tool(() => {
    process = start_command("night.json")
    process.close_output()
    expect process.wait_for_exit(1m) == 141
  })
}

// Times, prices and batteries.

// Elm needs 10 kWh, which is an hour on its charger.
const quiet_night = NightFile {
  start: "2027-01-08T18:00",
  site_limit_watts: 20_000,
  building: [Use { from: "18:00", watts: 2_000 }],
  prices: [Rate { from: "18:00", per_kwh: 0.2 }],
  models: [small_model],
  vans: [
    Van { name: "Elm", returns: "18:00", battery_percent: 20, leaves: "06:00", route_km: 100 },
  ],
}

test "the building counts at its highest in each quarter, and a van charges only in whole ones"
    with scenarios {
  night = NightFile {
    ..quiet_night,
    building: [
      Use { from: "18:00", watts: 2_000 },
      Use { from: "18:44", watts: 16_000 },
      Use { from: "18:46", watts: 2_000 },
    ],
    vans: [
      Van { name: "Elm", returns: "18:05", battery_percent: 20, leaves: "19:40", route_km: 100 },
    ],
  }

  expected = """
    CHARGING PLAN FOR FRI 8 JAN 2027
    Vans ready     0 of 1, with 1 SHORT
    Energy bought  9.50 kWh
    Cost           1.90
    Peak draw      20000 W of 20000 W, counting the building

    CHARGER SETTINGS
    Charger  From   To     Watts  Van
    A        18:00  18:15      0  Elm
    A        18:15  18:30  10000  Elm
    A        18:30  19:00   4000  Elm
    A        19:00  19:30  10000  Elm
    A        19:30  19:45      0  Elm

    DRIVERS ON RETURN
    Van  Returns  Plug into
    Elm  18:05    A

    ATTENDANT'S SWAP LIST
    None

    CHARGE AT DEPARTURE
    Van  Leaves  Battery     Charge      Route  Status
    Elm  19:40       39%  19.50 kWh  20.00 kWh  SHORT by 0.50 kWh

    """
  expect run_on(night) == printed(expected, short_vans: 1)
}

test "a night whose building alone is over the limit gets no plan" with scenarios {
  var night = quiet_night
  night.building.push(Use { from: "05:00", watts: 20_001 })
  expect is_refusal(run_on(night), "building")
}

test "a night with a misspelled field gets no plan" with scenarios {
  correct = json.encode(NightFile { ..quiet_night, reserve_percent: 10 })
  with_tool(() => {
    run = run_command("-", input: correct.replace("reserve_percent", "reserve_pecent"))
    expect is_refusal(run, "reserve_pecent")
  })
}

test "when the clocks go back, the cheap rate starts at the first 01:30, and both are named"
    with scenarios {
  night = NightFile {
    start: "2027-10-30T23:00",
    site_limit_watts: 20_000,
    building: [Use { from: "23:00", watts: 2_000 }],
    prices: [Rate { from: "23:00", per_kwh: 0.3 }, Rate { from: "01:30", per_kwh: 0.1 }],
    models: [small_model],
    vans: [
      Van { name: "Elm", returns: "23:00", battery_percent: 20, leaves: "03:00", route_km: 100 },
    ],
  }

  expected = """
    CHARGING PLAN FOR SAT 30 OCT 2027
    Vans ready     1 of 1
    Energy bought  10.00 kWh
    Cost           1.00
    Peak draw      12000 W of 20000 W, counting the building

    CHARGER SETTINGS
    Charger  From       To         Watts  Van
    A        23:00      01:30 BST      0  Elm
    A        01:30 BST  01:30 GMT  10000  Elm
    A        01:30 GMT  03:00          0  Elm

    DRIVERS ON RETURN
    Van  Returns  Plug into
    Elm  23:00    A

    ATTENDANT'S SWAP LIST
    None

    CHARGE AT DEPARTURE
    Van  Leaves  Battery     Charge      Route  Status
    Elm  03:00       40%  20.00 kWh  20.00 kWh  ready

    """
  expect run_on(night) == printed(expected)
}

test "when the clocks go forward, a van has an hour less to charge" with scenarios {
  night = NightFile {
    start: "2027-03-27T23:00",
    site_limit_watts: 20_000,
    building: [Use { from: "23:00", watts: 2_000 }],
    prices: [Rate { from: "23:00", per_kwh: 0.2 }],
    models: [small_model],
    vans: [
      Van { name: "Elm", returns: "00:00", battery_percent: 10, leaves: "03:00", route_km: 150 },
    ],
  }

  expected = """
    CHARGING PLAN FOR SAT 27 MAR 2027
    Vans ready     0 of 1, with 1 SHORT
    Energy bought  20.00 kWh
    Cost           4.00
    Peak draw      12000 W of 20000 W, counting the building

    CHARGER SETTINGS
    Charger  From   To     Watts  Van
    A        23:00  00:00      0  -
    A        00:00  03:00  10000  Elm

    DRIVERS ON RETURN
    Van  Returns  Plug into
    Elm  00:00    A

    ATTENDANT'S SWAP LIST
    None

    CHARGE AT DEPARTURE
    Van  Leaves  Battery     Charge      Route  Status
    Elm  03:00       50%  25.00 kWh  30.00 kWh  SHORT by 5.00 kWh

    """
  expect run_on(night) == printed(expected, short_vans: 1)
}

test "a negative price is used first, but buys no more than the route needs" with scenarios {
  night = NightFile {
    start: "2027-01-08T22:00",
    site_limit_watts: 20_000,
    building: [Use { from: "22:00", watts: 2_000 }],
    prices: [
      Rate { from: "22:00", per_kwh: 0.2 },
      Rate { from: "01:00", per_kwh: -0.05 },
      Rate { from: "03:00", per_kwh: 0.2 },
    ],
    models: [small_model],
    vans: [
      Van { name: "Elm", returns: "22:00", battery_percent: 28, leaves: "04:00", route_km: 100 },
    ],
  }

  expected = """
    CHARGING PLAN FOR FRI 8 JAN 2027
    Vans ready     1 of 1
    Energy bought  6.00 kWh
    Cost           -0.30
    Peak draw      12000 W of 20000 W, counting the building

    CHARGER SETTINGS
    Charger  From   To     Watts  Van
    A        22:00  01:00      0  Elm
    A        01:00  01:30  10000  Elm
    A        01:30  01:45   4000  Elm
    A        01:45  04:00      0  Elm

    DRIVERS ON RETURN
    Van  Returns  Plug into
    Elm  22:00    A

    ATTENDANT'S SWAP LIST
    None

    CHARGE AT DEPARTURE
    Van  Leaves  Battery     Charge      Route  Status
    Elm  04:00       40%  20.00 kWh  20.00 kWh  ready

    """
  expect run_on(night) == printed(expected)
}

test "a battery that slows is given less in each quarter hour" with scenarios {
  night = NightFile {
    start: "2027-01-08T22:00",
    site_limit_watts: 20_000,
    building: [Use { from: "22:00", watts: 2_000 }],
    prices: [Rate { from: "22:00", per_kwh: 0.2 }],
    models: [Model { battery_kwh: 45, wh_per_km: 200, max_watts: 10_000 }],
    vans: [
      Van { name: "Elm", returns: "22:00", battery_percent: 70, leaves: "23:30", route_km: 250 },
    ],
  }

  expected = """
    CHARGING PLAN FOR FRI 8 JAN 2027
    Vans ready     0 of 1, with 1 SHORT
    Energy bought  11.17 kWh
    Cost           2.24
    Peak draw      12000 W of 20000 W, counting the building

    CHARGER SETTINGS
    Charger  From   To     Watts  Van
    A        22:00  22:30  10000  Elm
    A        22:30  22:45   8163  Elm
    A        22:45  23:00   6663  Elm
    A        23:00  23:15   5440  Elm
    A        23:15  23:30   4440  Elm

    DRIVERS ON RETURN
    Van  Returns  Plug into
    Elm  22:00    A

    ATTENDANT'S SWAP LIST
    None

    CHARGE AT DEPARTURE
    Van  Leaves  Battery     Charge      Route  Status
    Elm  23:30       92%  41.55 kWh  50.00 kWh  SHORT by 8.45 kWh (battery too small)

    """
  expect run_on(night) == printed(expected, short_vans: 1)
}

// Names.

// One van that needs an hour on one charger.
const one_hour = NightFile {
  vans: [
    Van { name: "Elm", returns: "18:00", battery_percent: 20, leaves: "20:00", route_km: 120 },
  ],
}

test "a charger or a van whose name is just a dash gets no plan" with scenarios {
  (charger, van, field) = each(("-", "Elm", `"chargers[0].name"`), ("A", "-", `"vans[0].name"`))
  var night = one_hour
  night.chargers[0].name = charger
  night.vans[0].name = van
  expect is_refusal(run_on(night), field)
}

test "any other name may have a dash" with scenarios {
  var night = one_hour
  night.chargers[0].name = "A-1"
  night.vans[0].name = "-Elm"

  expected = """
    CHARGING PLAN FOR FRI 8 JAN 2027
    Vans ready     1 of 1
    Energy bought  10.00 kWh
    Cost           2.00
    Peak draw      10000 W of 30000 W, counting the building

    CHARGER SETTINGS
    Charger  From   To     Watts  Van
    A-1      17:00  18:00      0  -
    A-1      18:00  19:00  10000  -Elm
    A-1      19:00  20:00      0  -Elm

    DRIVERS ON RETURN
    Van   Returns  Plug into
    -Elm  18:00    A-1

    ATTENDANT'S SWAP LIST
    None

    CHARGE AT DEPARTURE
    Van   Leaves  Battery     Charge      Route  Status
    -Elm  20:00       30%  30.00 kWh  30.00 kWh  ready

    """
  expect run_on(night) == printed(expected)
}

// The attendant, chargers out of service, replans and priority.

test "an attendant who makes one change in a quarter hour swaps the chargers in turn"
    with scenarios {
  night = NightFile {
    start: "2027-01-08T20:00",
    site_limit_watts: 20_000,
    building: [Use { from: "20:00", watts: 2_000 }],
    prices: [Rate { from: "20:00", per_kwh: 0.2 }],
    models: [small_model],
    attendant: Attendant {
      hours: [Period { from: "22:00", to: "22:30" }],
      max_changes: 2,
      max_changes_per_quarter: 1,
    },
    chargers: [Charger { name: "A" }, Charger { name: "B", max_watts: 6_000 }],
    vans: [
      Van { name: "Elm", returns: "20:00", battery_percent: 20, leaves: "23:00", route_km: 150 },
      Van { name: "Oak", returns: "20:00", battery_percent: 20, leaves: "23:00", route_km: 110 },
      Van { name: "Ash", returns: "21:00", battery_percent: 20, leaves: "01:00", route_km: 200 },
      Van { name: "Birch", returns: "21:00", battery_percent: 20, leaves: "01:00", route_km: 140 },
    ],
  }

  expected = """
    CHARGING PLAN FOR FRI 8 JAN 2027
    Vans ready     3 of 4, with 1 SHORT
    Energy bought  78.50 kWh
    Cost           15.70
    Peak draw      18000 W of 20000 W, counting the building

    CHARGER SETTINGS
    Charger  From   To     Watts  Van
    A        20:00  22:00  10000  Elm
    A        22:00  01:00  10000  Ash
    B        20:00  22:00   6000  Oak
    B        22:00  22:15      0  Oak
    B        22:15  01:00   6000  Birch

    DRIVERS ON RETURN
    Van    Returns  Plug into
    Elm    20:00    A
    Oak    20:00    B
    Ash    21:00    -
    Birch  21:00    -

    ATTENDANT'S SWAP LIST
    Time   Charger  Unplug  Plug in
    22:00  A        Elm     Ash
    22:15  B        Oak     Birch

    CHARGE AT DEPARTURE
    Van    Leaves  Battery     Charge      Route  Status
    Elm    23:00       60%  30.00 kWh  30.00 kWh  ready
    Oak    23:00       44%  22.00 kWh  22.00 kWh  ready
    Ash    01:00       80%  40.00 kWh  40.00 kWh  ready
    Birch  01:00       53%  26.50 kWh  28.00 kWh  SHORT by 1.50 kWh

    """
  expect run_on(night) == printed(expected, short_vans: 1)
}

// The building is busy until 22:00, and power is cheapest from 00:30 to 03:00.
const evening = NightFile {
  start: "2027-01-08T18:00",
  site_limit_watts: 20_000,
  building: [Use { from: "18:00", watts: 16_000 }, Use { from: "22:00", watts: 4_000 }],
  prices: [
    Rate { from: "18:00", per_kwh: 0.3 },
    Rate { from: "00:30", per_kwh: 0.1 },
    Rate { from: "03:00", per_kwh: 0.2 },
  ],
  models: [small_model],
}

test "a van is plugged in to wait, and stays on a charger that goes out of service" with scenarios {
  night = NightFile {
    ..evening,
    chargers: [
      Charger {
        name: "A",
        out_of_service: [
          Period { from: "23:00", to: "00:00" },
          Period { from: "01:10", to: "01:50" },
        ],
      },
    ],
    vans: [
      Van { name: "Elm", returns: "23:30", battery_percent: 10, leaves: "03:00", route_km: 150 },
    ],
  }

  expected = """
    CHARGING PLAN FOR FRI 8 JAN 2027
    Vans ready     0 of 1, with 1 SHORT
    Energy bought  20.00 kWh
    Cost           3.00
    Peak draw      16000 W of 20000 W, counting the building

    CHARGER SETTINGS
    Charger  From   To     Watts  Van
    A        18:00  23:30      0  -
    A        23:30  00:00      0  Elm
    A        00:00  01:00  10000  Elm
    A        01:00  02:00      0  Elm
    A        02:00  03:00  10000  Elm

    DRIVERS ON RETURN
    Van  Returns  Plug into
    Elm  23:30    A

    ATTENDANT'S SWAP LIST
    None

    CHARGE AT DEPARTURE
    Van  Leaves  Battery     Charge      Route  Status
    Elm  03:00       50%  25.00 kWh  30.00 kWh  SHORT by 5.00 kWh

    """
  expect run_on(night) == printed(expected, short_vans: 1)
}

test "a replan starts from how things stand, without the vans that have left" with scenarios {
  night = NightFile {
    ..evening,
    attendant: Attendant { hours: [Period { from: "21:00", to: "03:00" }], max_changes: 3 },
    vans: [
      Van { name: "Oak", returns: "18:00", battery_percent: 80, leaves: "00:30", route_km: 100 },
      Van { name: "Elm", returns: "18:30", battery_percent: 10, leaves: "04:00", route_km: 200 },
      Van { name: "Birch", returns: "19:00", battery_percent: 22, leaves: "04:00", route_km: 150 },
    ],
    now: Now {
      time: "01:00",
      changes_made: 2,
      vans: [
        Parked { name: "Elm", battery_percent: 60, charger: "A" },
        Parked { name: "Birch", battery_percent: 20 },
      ],
    },
  }

  expected = """
    CHARGING PLAN FOR FRI 8 JAN 2027, FROM 01:00
    Vans ready     2 of 2
    Energy bought  30.00 kWh
    Cost           4.00
    Peak draw      14000 W of 20000 W, counting the building

    CHARGER SETTINGS
    Charger  From   To     Watts  Van
    A        01:00  02:00  10000  Elm
    A        02:00  04:00  10000  Birch

    DRIVERS ON RETURN
    None

    ATTENDANT'S SWAP LIST
    Time   Charger  Unplug  Plug in
    02:00  A        Elm     Birch

    CHARGE AT DEPARTURE
    Van    Leaves  Battery     Charge      Route  Status
    Elm    04:00       80%  40.00 kWh  40.00 kWh  ready
    Birch  04:00       60%  30.00 kWh  30.00 kWh  ready

    """
  expect run_on(night) == printed(expected)
}

test "with no changes left, only a returning driver plugs in" with scenarios {
  night = NightFile {
    ..evening,
    attendant: Attendant { hours: [Period { from: "21:00", to: "03:00" }], max_changes: 3 },
    chargers: [Charger { name: "A" }, Charger { name: "B" }],
    vans: [
      Van { name: "Elm", returns: "18:30", battery_percent: 10, leaves: "04:00", route_km: 200 },
      Van { name: "Birch", returns: "19:00", battery_percent: 20, leaves: "04:00", route_km: 150 },
      Van { name: "Maple", returns: "01:20", battery_percent: 10, leaves: "04:00", route_km: 150 },
    ],
    now: Now {
      time: "01:00",
      changes_made: 4,
      vans: [
        Parked { name: "Elm", battery_percent: 80, charger: "A" },
        Parked { name: "Birch", battery_percent: 20 },
      ],
    },
  }

  expected = """
    CHARGING PLAN FOR FRI 8 JAN 2027, FROM 01:00
    Vans ready     2 of 3, with 1 SHORT
    Energy bought  25.00 kWh
    Cost           3.50
    Peak draw      14000 W of 20000 W, counting the building

    CHARGER SETTINGS
    Charger  From   To     Watts  Van
    A        01:00  04:00      0  Elm
    B        01:00  01:15      0  -
    B        01:15  01:30      0  Maple
    B        01:30  04:00  10000  Maple

    DRIVERS ON RETURN
    Van    Returns  Plug into
    Maple  01:20    B

    ATTENDANT'S SWAP LIST
    None

    CHARGE AT DEPARTURE
    Van    Leaves  Battery     Charge      Route  Status
    Elm    04:00       80%  40.00 kWh  40.00 kWh  ready
    Birch  04:00       20%  10.00 kWh  30.00 kWh  SHORT by 20.00 kWh
    Maple  04:00       60%  30.00 kWh  30.00 kWh  ready

    """
  expect run_on(night) == printed(expected, short_vans: 1)
}

test "a van is moved off a failed charger as the replan starts" with scenarios {
  night = NightFile {
    ..evening,
    attendant: Attendant { hours: [Period { from: "21:00", to: "03:00" }], max_changes: 3 },
    chargers: [
      Charger { name: "A", out_of_service: [Period { from: "00:40", to: "06:00" }] },
      Charger { name: "B" },
    ],
    vans: [
      Van { name: "Elm", returns: "18:30", battery_percent: 10, leaves: "04:00", route_km: 200 },
    ],
    now: Now {
      time: "01:00",
      changes_made: 1,
      vans: [Parked { name: "Elm", battery_percent: 20, charger: "A" }],
    },
  }

  expected = """
    CHARGING PLAN FOR FRI 8 JAN 2027, FROM 01:00
    Vans ready     1 of 1
    Energy bought  30.00 kWh
    Cost           4.00
    Peak draw      14000 W of 20000 W, counting the building

    CHARGER SETTINGS
    Charger  From   To     Watts  Van
    A        01:00  04:00      0  -
    B        01:00  04:00  10000  Elm

    DRIVERS ON RETURN
    None

    ATTENDANT'S SWAP LIST
    Time   Charger  Unplug  Plug in
    01:00  A        Elm     -
    01:00  B        -       Elm

    CHARGE AT DEPARTURE
    Van  Leaves  Battery     Charge      Route  Status
    Elm  04:00       80%  40.00 kWh  40.00 kWh  ready

    """
  expect run_on(night) == printed(expected)
}

test "a priority van is made ready, though two others go short" with scenarios {
  night = NightFile {
    ..evening,
    site_limit_watts: 14_000,
    chargers: [Charger { name: "A" }, Charger { name: "B" }, Charger { name: "C" }],
    vans: [
      Van { name: "Oak", returns: "18:00", battery_percent: 10, leaves: "04:00", route_km: 100 },
      Van {
        name: "Elm",
        returns: "18:30",
        battery_percent: 10,
        leaves: "04:00",
        route_km: 150,
        priority: true,
      },
      Van { name: "Birch", returns: "19:00", battery_percent: 10, leaves: "04:00", route_km: 100 },
    ],
    now: Now {
      time: "02:00",
      vans: [
        Parked { name: "Oak", battery_percent: 20, charger: "A" },
        Parked { name: "Elm", battery_percent: 20, charger: "B" },
        Parked { name: "Birch", battery_percent: 20, charger: "C" },
      ],
    },
  }

  expected = """
    CHARGING PLAN FOR FRI 8 JAN 2027, FROM 02:00
    Vans ready     1 of 3, with 2 SHORT
    Energy bought  20.00 kWh
    Cost           3.00
    Peak draw      14000 W of 14000 W, counting the building

    CHARGER SETTINGS
    Charger  From   To     Watts  Van
    A        02:00  04:00      0  Oak
    B        02:00  04:00  10000  Elm
    C        02:00  04:00      0  Birch

    DRIVERS ON RETURN
    None

    ATTENDANT'S SWAP LIST
    None

    CHARGE AT DEPARTURE
    Van    Leaves  Battery     Charge      Route  Status
    Oak    04:00       20%  10.00 kWh  20.00 kWh  SHORT by 10.00 kWh
    Elm    04:00       60%  30.00 kWh  30.00 kWh  ready
    Birch  04:00       20%  10.00 kWh  20.00 kWh  SHORT by 10.00 kWh

    """
  expect run_on(night) == printed(expected, short_vans: 2)
}

test "priority gives nothing to a reserve, or to a van that can't be made ready" with scenarios {
  night = NightFile {
    ..evening,
    site_limit_watts: 14_000,
    reserve_percent: 10,
    chargers: [Charger { name: "A" }, Charger { name: "B" }, Charger { name: "C" }],
    vans: [
      Van {
        name: "Oak",
        returns: "18:00",
        battery_percent: 10,
        leaves: "04:00",
        route_km: 100,
        priority: true,
      },
      Van {
        name: "Elm",
        returns: "18:30",
        battery_percent: 10,
        leaves: "04:00",
        route_km: 200,
        priority: true,
      },
      Van { name: "Birch", returns: "19:00", battery_percent: 10, leaves: "04:00", route_km: 150 },
    ],
    now: Now {
      time: "02:00",
      vans: [
        Parked { name: "Oak", battery_percent: 40, charger: "A" },
        Parked { name: "Elm", battery_percent: 20, charger: "B" },
        Parked { name: "Birch", battery_percent: 20, charger: "C" },
      ],
    },
  }

  expected = """
    CHARGING PLAN FOR FRI 8 JAN 2027, FROM 02:00
    Vans ready     2 of 3, with 1 SHORT
    Energy bought  20.00 kWh
    Cost           3.00
    Peak draw      14000 W of 14000 W, counting the building

    CHARGER SETTINGS
    Charger  From   To     Watts  Van
    A        02:00  04:00      0  Oak
    B        02:00  04:00      0  Elm
    C        02:00  04:00  10000  Birch

    DRIVERS ON RETURN
    None

    ATTENDANT'S SWAP LIST
    None

    CHARGE AT DEPARTURE
    Van    Leaves  Battery     Charge      Route  Status
    Oak    04:00       40%  20.00 kWh  20.00 kWh  ready (reserve not met)
    Elm    04:00       20%  10.00 kWh  40.00 kWh  SHORT by 30.00 kWh (priority)
    Birch  04:00       60%  30.00 kWh  30.00 kWh  ready (reserve not met)

    """
  expect run_on(night) == printed(expected, short_vans: 1)
}

// The charger can ready Oak and Ash, if Oak has a turn before Ash and another after.
const three_on_one_charger = NightFile {
  attendant: Attendant { hours: [Period { from: "22:00", to: "03:00" }], max_changes: 2 },
  vans: [
    Van { name: "Elm", returns: "19:00", battery_percent: 20, leaves: "04:00", route_km: 280 },
    Van {
      name: "Oak",
      returns: "19:00",
      battery_percent: 20,
      leaves: "04:00",
      route_km: 280,
      priority: true,
    },
    Van {
      name: "Ash",
      returns: "21:00",
      battery_percent: 20,
      leaves: "02:00",
      route_km: 240,
      priority: true,
    },
  ],
}

test "a van without priority gets nothing, if two priority vans need all of the charger"
    with scenarios {
  (km, route, shortfall) = each((280, "70.00", "50.00"), (200, "50.00", "30.00"))
  var night = three_on_one_charger
  night.vans[0].route_km = km

  expected = """
    CHARGING PLAN FOR FRI 8 JAN 2027
    Vans ready     2 of 3, with 1 SHORT
    Energy bought  90.00 kWh
    Cost           18.00
    Peak draw      10000 W of 30000 W, counting the building

    CHARGER SETTINGS
    Charger  From   To     Watts  Van
    A        17:00  19:00      0  -
    A        19:00  22:00  10000  Oak
    A        22:00  02:00  10000  Ash
    A        02:00  04:00  10000  Oak

    DRIVERS ON RETURN
    Van  Returns  Plug into
    Elm  19:00    -
    Oak  19:00    A
    Ash  21:00    -

    ATTENDANT'S SWAP LIST
    Time   Charger  Unplug  Plug in
    22:00  A        Oak     Ash
    02:00  A        -       Oak

    CHARGE AT DEPARTURE
    Van  Leaves  Battery     Charge      Route  Status
    Elm  04:00       20%  20.00 kWh  {route} kWh  SHORT by {shortfall} kWh
    Oak  04:00       70%  70.00 kWh  70.00 kWh  ready
    Ash  02:00       60%  60.00 kWh  60.00 kWh  ready

    """
  expect run_on(night) == printed(expected, short_vans: 1)
}

test "nor does it have the time that they leave, if that takes a change that they need"
    with scenarios {
  var night = three_on_one_charger
  night.chargers[0].max_watts = 11_000
  night.models[0].efficiency_percent = 90
  night.vans[1].route_km = 230
  night.vans[2].route_km = 220
  run = run_on(night)
  expect run.stdout.contains("2 of 3, with 1 SHORT\n") and not run.stdout.contains("(priority)")
}

test "three vans that one charger can just serve are all ready, in either order in the file"
    with scenarios {
  var night = NightFile {
    attendant: Attendant { hours: [Period { from: "22:00", to: "05:00" }], max_changes: 2 },
    chargers: [Charger { name: "A", max_watts: 11_000 }],
    vans: [
      Van { name: "Elm", returns: "19:00", battery_percent: 20, leaves: "02:00", route_km: 190 },
      Van { name: "Oak", returns: "18:00", battery_percent: 20, leaves: "07:00", route_km: 280 },
      Van { name: "Ash", returns: "21:00", battery_percent: 20, leaves: "05:00", route_km: 170 },
    ],
  }

  night.models[0].efficiency_percent = 90
  if each(false, true) { night.vans.reverse() }
  run = run_on(night)
  expect (run.exit_code, run.stderr) == (0, "")
}

// Chargers' minimums.

// Elm's route takes 40%, so it needs half of a quarter hour at the minimum. 01:00 is the cheap
// hour.
const nearly_ready = NightFile {
  start: "2027-01-08T18:00",
  site_limit_watts: 40_000,
  building: [Use { from: "18:00", watts: 4_000 }],
  prices: [
    Rate { from: "18:00", per_kwh: 0.3 },
    Rate { from: "01:00", per_kwh: 0.1 },
    Rate { from: "02:00", per_kwh: 0.2 },
  ],
  chargers: [Charger { name: "A", min_watts: 4_000 }],
  models: [small_model],
  vans: [
    Van { name: "Elm", returns: "18:00", battery_percent: 39, leaves: "04:00", route_km: 100 },
  ],
}

test "a van that needs less than its charger's minimum gets the minimum" with scenarios {
  expected = """
    CHARGING PLAN FOR FRI 8 JAN 2027
    Vans ready     1 of 1
    Energy bought  1.00 kWh
    Cost           0.10
    Peak draw      8000 W of 40000 W, counting the building

    CHARGER SETTINGS
    Charger  From   To     Watts  Van
    A        18:00  01:00      0  Elm
    A        01:00  01:15   4000  Elm
    A        01:15  04:00      0  Elm

    DRIVERS ON RETURN
    Van  Returns  Plug into
    Elm  18:00    A

    ATTENDANT'S SWAP LIST
    None

    CHARGE AT DEPARTURE
    Van  Leaves  Battery     Charge      Route  Status
    Elm  04:00       41%  20.50 kWh  20.00 kWh  ready

    """
  expect run_on(nearly_ready) == printed(expected)
}

test "a charger whose minimum is its rating is on or off" with scenarios {
  var night = nearly_ready
  night.chargers[0].min_watts = 10_000
  night.vans[0].battery_percent = 18

  expected = """
    CHARGING PLAN FOR FRI 8 JAN 2027
    Vans ready     1 of 1
    Energy bought  12.50 kWh
    Cost           1.50
    Peak draw      14000 W of 40000 W, counting the building

    CHARGER SETTINGS
    Charger  From   To     Watts  Van
    A        18:00  01:00      0  Elm
    A        01:00  02:15  10000  Elm
    A        02:15  04:00      0  Elm

    DRIVERS ON RETURN
    Van  Returns  Plug into
    Elm  18:00    A

    ATTENDANT'S SWAP LIST
    None

    CHARGE AT DEPARTURE
    Van  Leaves  Battery     Charge      Route  Status
    Elm  04:00       43%  21.50 kWh  20.00 kWh  ready

    """
  expect run_on(night) == printed(expected)
}

test "a reserve is finished at the minimum too, once the other quarters are down to it"
    with scenarios {
  var night = NightFile { ..nearly_ready, reserve_percent: 10 }
  night.chargers[0].min_watts = 8_000
  night.vans[0].battery_percent = 44

  expected = """
    CHARGING PLAN FOR FRI 8 JAN 2027
    Vans ready     1 of 1
    Energy bought  4.00 kWh
    Cost           0.40
    Peak draw      12000 W of 40000 W, counting the building

    CHARGER SETTINGS
    Charger  From   To     Watts  Van
    A        18:00  01:00      0  Elm
    A        01:00  01:30   8000  Elm
    A        01:30  04:00      0  Elm

    DRIVERS ON RETURN
    Van  Returns  Plug into
    Elm  18:00    A

    ATTENDANT'S SWAP LIST
    None

    CHARGE AT DEPARTURE
    Van  Leaves  Battery     Charge      Route  Status
    Elm  04:00       52%  26.00 kWh  20.00 kWh  ready

    """
  expect run_on(night) == printed(expected)
}

test "the latest of the other quarters is turned down to make up for the minimum" with scenarios {
  var night = nearly_ready
  night.vans[0].battery_percent = 19

  expected = """
    CHARGING PLAN FOR FRI 8 JAN 2027
    Vans ready     1 of 1
    Energy bought  10.50 kWh
    Cost           1.15
    Peak draw      14000 W of 40000 W, counting the building

    CHARGER SETTINGS
    Charger  From   To     Watts  Van
    A        18:00  01:00      0  Elm
    A        01:00  01:45  10000  Elm
    A        01:45  02:00   8000  Elm
    A        02:00  02:15   4000  Elm
    A        02:15  04:00      0  Elm

    DRIVERS ON RETURN
    Van  Returns  Plug into
    Elm  18:00    A

    ATTENDANT'S SWAP LIST
    None

    CHARGE AT DEPARTURE
    Van  Leaves  Battery     Charge      Route  Status
    Elm  04:00       40%  20.00 kWh  20.00 kWh  ready

    """
  expect run_on(night) == printed(expected)
}

test "a replan keeps each charger's own minimum" with scenarios {
  night = NightFile {
    ..nearly_ready,
    chargers: [
      Charger { name: "A", min_watts: 4_000 },
      Charger { name: "B" },
      Charger { name: "C", min_watts: 4_000 },
    ],
    vans: [
      Van { name: "Elm", returns: "18:00", battery_percent: 10, leaves: "04:00", route_km: 100 },
      Van { name: "Birch", returns: "18:00", battery_percent: 10, leaves: "04:00", route_km: 100 },
      Van { name: "Oak", returns: "18:00", battery_percent: 10, leaves: "04:00", route_km: 100 },
    ],
    now: Now {
      time: "00:00",
      vans: [
        Parked { name: "Elm", battery_percent: 39, charger: "A" },
        Parked { name: "Birch", battery_percent: 39, charger: "B" },
        Parked { name: "Oak", battery_percent: 40, charger: "C" },
      ],
    },
  }

  expected = """
    CHARGING PLAN FOR FRI 8 JAN 2027, FROM 00:00
    Vans ready     3 of 3
    Energy bought  1.50 kWh
    Cost           0.15
    Peak draw      10000 W of 40000 W, counting the building

    CHARGER SETTINGS
    Charger  From   To     Watts  Van
    A        00:00  01:00      0  Elm
    A        01:00  01:15   4000  Elm
    A        01:15  04:00      0  Elm
    B        00:00  01:00      0  Birch
    B        01:00  01:15   2000  Birch
    B        01:15  04:00      0  Birch
    C        00:00  04:00      0  Oak

    DRIVERS ON RETURN
    None

    ATTENDANT'S SWAP LIST
    None

    CHARGE AT DEPARTURE
    Van    Leaves  Battery     Charge      Route  Status
    Elm    04:00       41%  20.50 kWh  20.00 kWh  ready
    Birch  04:00       40%  20.00 kWh  20.00 kWh  ready
    Oak    04:00       40%  20.00 kWh  20.00 kWh  ready

    """
  expect run_on(night) == printed(expected)
}

test "a minimum that's negative or above the rating gets no plan" with scenarios {
  var night = nearly_ready
  night.chargers[0].min_watts = each(-1, 10_001)
  expect is_refusal(run_on(night), "min_watts")
}

test "a van is named as short if the site or its battery can't take the minimum" with scenarios {
  var weak_site = nearly_ready, slow_van = nearly_ready, nearly_full = nearly_ready
  weak_site.site_limit_watts = 7_999
  slow_van.models[0].max_watts = 3_999
  nearly_full.vans[0].battery_percent = 99
  nearly_full.vans[0].route_km = 250

  run = run_on(each(weak_site, slow_van, nearly_full))
  expect run.exit_code == 1 and run.stdout.contains("Energy bought  0.00 kWh\n")
  expect run.stdout.contains("SHORT by 0.50 kWh\n")
}

// Sharing the power between chargers that have minimums.

const two_sharing = NightFile {
  site_limit_watts: 13_000,
  chargers: [
    Charger { name: "A", max_watts: 11_000, min_watts: 4_100 },
    Charger { name: "B", max_watts: 11_000, min_watts: 4_100 },
  ],
  vans: [
    Van { name: "Elm", returns: "22:00", battery_percent: 10, leaves: "04:00", route_km: 160 },
    Van { name: "Oak", returns: "22:00", battery_percent: 10, leaves: "06:00", route_km: 316 },
  ],
}

test "two vans that share the power are ready, with a dear hour or a reserve too" with scenarios {
  dear_hour = Rate { from: "04:00", per_kwh: 0.5 }
  night = each(
    NightFile { ..two_sharing, prices: two_sharing.prices + [dear_hour] },
    NightFile { ..two_sharing, reserve_percent: 10 },
    NightFile { ..two_sharing, prices: [Rate { from: "17:00", per_kwh: 0.3 }] },
  )

  run = run_on(night)
  expect (run.exit_code, run.stderr) == (0, "")
}

test "two vans that each need half of the power are both ready" with scenarios {
  var night = NightFile { ..two_sharing, site_limit_watts: 15_000 }
  for edit van in night.vans {
    van.leaves = "06:00"
    van.route_km = 272
  }

  run = run_on(night)
  expect (run.exit_code, run.stderr) == (0, "")
}

const both_plugged_in = Now {
  time: "02:00",
  vans: [
    Parked { name: "Elm", battery_percent: 10, charger: "A" },
    Parked { name: "Oak", battery_percent: 10, charger: "B" },
  ],
}

test "a van waits for a dear hour, if only that lets both be ready" with scenarios {
  night = NightFile {
    site_limit_watts: 12_000,
    building: [Use { from: "17:00", watts: 3_000 }, Use { from: "02:45", watts: 0 }],
    prices: [Rate { from: "17:00", per_kwh: 0.2 }, Rate { from: "02:15", per_kwh: 0.5 }],
    chargers: [
      Charger { name: "A", max_watts: 11_000, min_watts: 6_000 },
      Charger { name: "B", max_watts: 11_000, min_watts: 4_000 },
    ],
    vans: [
      Van { name: "Elm", returns: "22:00", battery_percent: 10, leaves: "03:30", route_km: 64 },
      Van { name: "Oak", returns: "22:00", battery_percent: 10, leaves: "04:00", route_km: 101 },
    ],
    now: both_plugged_in,
  }

  expected = """
    CHARGING PLAN FOR FRI 8 JAN 2027, FROM 02:00
    Vans ready     2 of 2
    Energy bought  21.25 kWh
    Cost           9.95
    Peak draw      12000 W of 12000 W, counting the building

    CHARGER SETTINGS
    Charger  From   To     Watts  Van
    A        02:00  02:45      0  Elm
    A        02:45  03:30   8000  Elm
    A        03:30  04:00      0  -
    B        02:00  02:45   9000  Oak
    B        02:45  03:30   4000  Oak
    B        03:30  04:00  11000  Oak

    DRIVERS ON RETURN
    None

    ATTENDANT'S SWAP LIST
    None

    CHARGE AT DEPARTURE
    Van  Leaves  Battery     Charge      Route  Status
    Elm  03:30       16%  16.00 kWh  16.00 kWh  ready
    Oak  04:00       25%  25.25 kWh  25.25 kWh  ready

    """
  expect run_on(night) == printed(expected)
}

test "the one way to share the power that readies both vans is found" with scenarios {
  night = NightFile {
    site_limit_watts: 15_000,
    building: [Use { from: "17:00", watts: 4_000 }, Use { from: "02:15", watts: 0 }],
    chargers: [
      Charger { name: "A", max_watts: 10_000, min_watts: 6_000 },
      Charger { name: "B", max_watts: 11_000, min_watts: 6_000 },
    ],
    vans: [
      Van { name: "Elm", returns: "22:00", battery_percent: 10, leaves: "03:00", route_km: 67 },
      Van { name: "Oak", returns: "22:00", battery_percent: 10, leaves: "03:00", route_km: 69 },
    ],
    now: both_plugged_in,
  }

  expected = """
    CHARGING PLAN FOR FRI 8 JAN 2027, FROM 02:00
    Vans ready     2 of 2
    Energy bought  14.00 kWh
    Cost           2.80
    Peak draw      15000 W of 15000 W, counting the building

    CHARGER SETTINGS
    Charger  From   To     Watts  Van
    A        02:00  02:15      0  Elm
    A        02:15  03:00   9000  Elm
    B        02:00  02:15  11000  Oak
    B        02:15  03:00   6000  Oak

    DRIVERS ON RETURN
    None

    ATTENDANT'S SWAP LIST
    None

    CHARGE AT DEPARTURE
    Van  Leaves  Battery     Charge      Route  Status
    Elm  03:00       16%  16.75 kWh  16.75 kWh  ready
    Oak  03:00       17%  17.25 kWh  17.25 kWh  ready

    """
  expect run_on(night) == printed(expected)
}

test "a reserve gets just the power that sharing leaves over from both routes" with scenarios {
  night = NightFile {
    site_limit_watts: 15_000,
    reserve_percent: 10,
    building: [Use { from: "17:00", watts: 4_000 }, Use { from: "03:00", watts: 0 }],
    chargers: [
      Charger { name: "A", max_watts: 10_000, min_watts: 6_000 },
      Charger { name: "B", max_watts: 11_000, min_watts: 6_000 },
    ],
    vans: [
      Van { name: "Elm", returns: "22:00", battery_percent: 10, leaves: "04:45", route_km: 103 },
      Van { name: "Oak", returns: "22:00", battery_percent: 10, leaves: "05:00", route_km: 135 },
    ],
    now: both_plugged_in,
  }

  expected = """
    CHARGING PLAN FOR FRI 8 JAN 2027, FROM 02:00
    Vans ready     2 of 2
    Energy bought  40.00 kWh
    Cost           8.00
    Peak draw      15000 W of 15000 W, counting the building

    CHARGER SETTINGS
    Charger  From   To     Watts  Van
    A        02:00  03:00      0  Elm
    A        03:00  04:45   9000  Elm
    A        04:45  05:00      0  -
    B        02:00  03:00  11000  Oak
    B        03:00  04:45   6000  Oak
    B        04:45  05:00  11000  Oak

    DRIVERS ON RETURN
    None

    ATTENDANT'S SWAP LIST
    None

    CHARGE AT DEPARTURE
    Van  Leaves  Battery     Charge      Route  Status
    Elm  04:45       25%  25.75 kWh  25.75 kWh  ready (reserve not met)
    Oak  05:00       34%  34.25 kWh  33.75 kWh  ready (reserve not met)

    """
  expect run_on(night) == printed(expected)
}
