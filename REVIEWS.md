# Reviews

## 2027-01-08, of 0111dd8

Three bugs, each on a night with `min_watts` and a site limit that binds. In each, a van that could be ready is left short. It's marked `SHORT`, and no limit is broken.

Each input is a small change to this night. As it stands, the program makes both vans ready.

    {"start": "2027-01-08T17:00", "time_zone": "Europe/London", "site_limit_watts": 13000,
     "building": [{"from": "17:00", "watts": 0}],
     "prices": [{"from": "17:00", "per_kwh": 0.2}],
     "chargers": [{"name": "A", "max_watts": 11000, "min_watts": 4100},
                  {"name": "B", "max_watts": 11000, "min_watts": 4100}],
     "models": [{"name": "M", "battery_kwh": 100, "wh_per_km": 250, "max_watts": 11000, "efficiency_percent": 100}],
     "vans": [{"name": "Elm", "model": "M", "returns": "22:00", "battery_percent": 10, "leaves": "04:00", "route_km": 160},
              {"name": "Oak", "model": "M", "returns": "22:00", "battery_percent": 10, "leaves": "06:00", "route_km": 316}]}

### Bug 1: a cheaper hour is chosen, and leaves a van short
- **Input:** add `{"from": "04:00", "per_kwh": 0.5}` to `prices`.
- **Right answer:** both ready, since only a price changed. SPEC.md and rule 3 of NOTES.md say that a cheaper hour is never chosen if it would leave a van short.
- **What it did:** Elm is `SHORT by 0.75 kWh`, and the exit code is 1. In the cheap hours Elm is held to 4,100 W while Oak takes 8,900 W, and at the dear 05:45 Oak takes only 8,000 W of its 11,000 W. Moving 3,000 W of Oak's from 22:00 to 05:45, and giving Elm 7,100 W at 22:00, makes both ready.

NOTES.md allows that one tariff may leave a van short that another doesn't. I count this anyway, since the printed plan breaks the spec's rule by itself.

### Bug 2: a reserve is charged at the cost of a route
- **Input:** add `"reserve_percent": 10`.
- **Right answer:** both ready, without their reserves, by rule 7 of NOTES.md.
- **What it did:** Elm is `SHORT by 0.75 kWh`, while Oak gets 0.75 kWh of reserve (79.75 kWh for a route of 79.00). At 22:00 Elm has 4,100 W and Oak 8,900 W. Setting them to 7,100 W and 5,900 W for that one quarter hour makes both ready.

### Bug 3: two vans aren't given an even share, and one leaves 6 kWh short
- **Input:** set `site_limit_watts` to 15000, and give both vans `"leaves": "06:00"` and `"route_km": 272`.
- **Right answer:** both ready. Each needs 58 kWh in 8 hours, which is 7,250 W all night, and 14,500 W together.
- **What it did:** Oak is `SHORT by 6.00 kWh`, or 24 km. Elm takes 10,900 W and is done at 03:30, and from then on 4,000 W of the site's power goes unused. Giving both vans priority doesn't help. With weaker chargers, of 7,400 W, the program makes both ready.

README.md warns that the search can miss, but this is two vans with a charger each, and it isn't rare. I built 292 such nights from known answers, with limits of 12 to 15 kW and 1 to 6 kWh to spare. In 104 a van was left short, by up to 8 kWh.

### For the owner to decide
All but the last are gaps that README.md or NOTES.md names. I saw each one.
- **A minimum stops a van early, though there's power and time to spare.** The ticket says to give `min_watts` to a van that needs less, but the program won't if the battery takes less. An 11,000 W, 50 kWh van that needs 84% is 2.30 kWh short after 12 hours on an 11,000 W on/off charger. One that needs 95.2% is 0.64 kWh short on a 4,100 W minimum. A 7,400 W van is sent to that on/off charger and gets nothing all night. The plan doesn't say why. This is the open question in NOTES.md.
- **A priority van that can't quite be made ready may get nothing.** Give the 95.2% van priority, with one charger and no attendant, beside a van that lacks 0.20 kWh. The other van has the charger all night, and the priority van is 37.60 kWh short, where it could have been 0.64.
- **A charger freed at 22:05 isn't given to a driver who's back at 22:10.** With no attendant, it stood empty all night, and the van left 10 kWh short.
- **A replan whose `time` is just before `start` is read as the next day.** Adding `"now": {"time": "16:45"}` to the night above prints `0 of 0` and exits with 0, as if every van were ready. That follows README.md's rule for times, but it's more likely a slip.

### What else I tried, and found no bug in
- About 12,000 generated plans and replans of 1 to 8 vans, with minimums, outages, priority, nearly full batteries and negative prices. All passed test/audit.py, with no crash, hang or fallback. No short van could have been made ready by changing just its own settings.
- Depots of up to 1,000 vans under a limit that binds. All passed the audit. With four running at once, 50 vans took up to 5 minutes and 1,000 took 9, a little beyond README.md's range.
- 600 nights with every `min_watts` at 0. Each printed the same plan as the build from before the ticket.
- About 2,400 one-van nights, against an exact solver for the cost. The worst cost 3.2% too much.
- About 400 nights when the clocks change, for crashes and hangs, and two read by hand.
- Input that's empty, cut short, doubled, nested or the program's own output, a repeated key, bad values of `min_watts`, odd names, the largest numbers and a full disk.
