# Reviews

## 2027-01-08, of 0111dd8

Three bugs, each on a night with `min_watts` and a site limit that binds. In each, a van that could be ready is left short. It's marked `SHORT`, and no limit is broken.

Each input is a small change to this night. As it stands, the program makes both vans ready.

    {"start": "2027-01-08T17:00", "time_zone": "Europe/London", "site_limit_watts": 13000,
     "building": [{"from": "17:00", "watts": 0}],
     "prices": [{"from": "17:00", "per_kwh": 0.2}],
     "chargers": [{"name": "A", "max_watts": 11000, "min_watts": 4100},
                  {"name": "B", "max_watts": 11000, "min_watts": 4100}],
     "models": [{"name": "M", "battery_kwh": 100, "wh_per_km": 250, "max_watts": 11000, "efficiency_percent": 100}],
     "vans": [{"name": "Elm", "model": "M", "returns": "22:00", "battery_percent": 10, "leaves": "04:00", "route_km": 160},
              {"name": "Oak", "model": "M", "returns": "22:00", "battery_percent": 10, "leaves": "06:00", "route_km": 316}]}

### Bug 1: a cheaper hour is chosen, and leaves a van short
- **Input:** add `{"from": "04:00", "per_kwh": 0.5}` to `prices`.
- **Right answer:** both ready, since only a price changed. SPEC.md and rule 3 of NOTES.md say that a cheaper hour is never chosen if it would leave a van short.
- **What it did:** Elm is `SHORT by 0.75 kWh`, and the exit code is 1. In the cheap hours Elm is held to 4,100 W while Oak takes 8,900 W, and at the dear 05:45 Oak takes only 8,000 W of its 11,000 W. Moving 3,000 W of Oak's from 22:00 to 05:45, and giving Elm 7,100 W at 22:00, makes both ready.

NOTES.md allows that one tariff may leave a van short that another doesn't. I count this anyway, since the printed plan breaks the spec's rule by itself.

### Bug 2: a reserve is charged at the cost of a route
- **Input:** add `"reserve_percent": 10`.
- **Right answer:** both ready, without their reserves, by rule 7 of NOTES.md.
- **What it did:** Elm is `SHORT by 0.75 kWh`, while Oak gets 0.75 kWh of reserve (79.75 kWh for a route of 79.00). At 22:00 Elm has 4,100 W and Oak 8,900 W. Setting them to 7,100 W and 5,900 W for that one quarter hour makes both ready.

### Bug 3: two vans aren't given an even share, and one leaves 6 kWh short
- **Input:** set `site_limit_watts` to 15000, and give both vans `"leaves": "06:00"` and `"route_km": 272`.
- **Right answer:** both ready. Each needs 58 kWh in 8 hours, which is 7,250 W all night, and 14,500 W together.
- **What it did:** Oak is `SHORT by 6.00 kWh`, or 24 km. Elm takes 10,900 W and is done at 03:30, and from then on 4,000 W of the site's power goes unused. Giving both vans priority doesn't help. With weaker chargers, of 7,400 W, the program makes both ready.

README.md warns that the search can miss, but this is two vans with a charger each, and it isn't rare. I built 292 such nights from known answers, with limits of 12 to 15 kW and 1 to 6 kWh to spare. In 104 a van was left short, by up to 8 kWh.

### For the owner to decide
All but the last are gaps that README.md or NOTES.md names. I saw each one.
- **A minimum stops a van early, though there's power and time to spare.** The ticket says to give `min_watts` to a van that needs less, but the program won't if the battery takes less. An 11,000 W, 50 kWh van that needs 84% is 2.30 kWh short after 12 hours on an 11,000 W on/off charger. One that needs 95.2% is 0.64 kWh short on a 4,100 W minimum. A 7,400 W van is sent to that on/off charger and gets nothing all night. The plan doesn't say why. This is the open question in NOTES.md.
- **A priority van that can't quite be made ready may get nothing.** Give the 95.2% van priority, with one charger and no attendant, beside a van that lacks 0.20 kWh. The other van has the charger all night, and the priority van is 37.60 kWh short, where it could have been 0.64.
- **A charger freed at 22:05 isn't given to a driver who's back at 22:10.** With no attendant, it stood empty all night, and the van left 10 kWh short.
- **A replan whose `time` is just before `start` is read as the next day.** Adding `"now": {"time": "16:45"}` to the night above prints `0 of 0` and exits with 0, as if every van were ready. That follows README.md's rule for times, but it's more likely a slip.

### What else I tried, and found no bug in
- About 12,000 generated plans and replans of 1 to 8 vans, with minimums, outages, priority, nearly full batteries and negative prices. All passed test/audit.py, with no crash, hang or fallback. No short van could have been made ready by changing just its own settings.
- Depots of up to 1,000 vans under a limit that binds. All passed the audit. With four running at once, 50 vans took up to 5 minutes and 1,000 took 9, a little beyond README.md's range.
- 600 nights with every `min_watts` at 0. Each printed the same plan as the build from before the ticket.
- About 2,400 one-van nights, against an exact solver for the cost. The worst cost 3.2% too much.
- About 400 nights when the clocks change, for crashes and hangs, and two read by hand.
- Input that's empty, cut short, doubled, nested or the program's own output, a repeated key, bad values of `min_watts`, odd names, the largest numbers and a full disk.

## 2027-01-08, second review, of e703f06

The code is as it was for the review above, so bugs 1 to 3 stand. Here are four more, all on nights with **no `min_watts`, and a site limit that never binds.** In each, a van that could be ready is left short. It's marked `SHORT`, and no limit is broken. README.md says that routes lose to prices and reserves only with minimums and a limit that binds, which bugs 5 and 6 show to be too narrow.

Bugs 4 and 7 use this night:

    {"start": "2027-01-08T17:00", "time_zone": "Europe/London", "site_limit_watts": 30000,
     "building": [{"from": "17:00", "watts": 0}],
     "prices": [{"from": "17:00", "per_kwh": 0.2}],
     "attendant": {"hours": [{"from": "22:00", "to": "03:00"}], "max_changes": 2},
     "chargers": [{"name": "A", "max_watts": 11000}],
     "models": [{"name": "M", "battery_kwh": 100, "wh_per_km": 250, "max_watts": 11000}],
     "vans": [{"name": "Elm", "model": "M", "returns": "19:00", "battery_percent": 20, "leaves": "04:00", "route_km": 280},
              {"name": "Oak", "model": "M", "returns": "19:00", "battery_percent": 20, "leaves": "04:00", "route_km": 230, "priority": true},
              {"name": "Ash", "model": "M", "returns": "21:00", "battery_percent": 20, "leaves": "02:00", "route_km": 220, "priority": true}]}

Bugs 5 and 6 use the depot that this prints, as `python3 pairs.py PAIRS`. Each charger can serve one pair with over an hour to spare: an E van from 19:00, and an L van from 00:45. So all the vans can be ready, however many pairs there are.

    import json, sys
    pairs = int(sys.argv[1])
    def vans(letter, returns, leaves):
        return [{"name": f"{letter}{n}", "model": "Big", "returns": returns, "leaves": leaves,
                 "battery_percent": 20, "route_km": 250} for n in range(pairs)]
    print(json.dumps({
        "start": "2027-01-08T17:00", "time_zone": "Europe/London", "site_limit_watts": 22000 * pairs,
        "building": [{"from": "17:00", "watts": 0}],
        "prices": [{"from": "17:00", "per_kwh": 0.2}],
        "attendant": {"hours": [{"from": "21:00", "to": "03:00"}], "max_changes": pairs},
        "chargers": [{"name": f"C{n}", "max_watts": 11000} for n in range(pairs)],
        "models": [{"name": "Big", "battery_kwh": 100, "wh_per_km": 300, "max_watts": 11000}],
        "vans": vans("L", "18:00", "08:00") + vans("E", "19:00", "03:00")}))

### Bug 4: a priority van gets nothing, while a van without priority has the charger
- **Input:** the three-van night, as it stands.
- **Right answer:** Oak and Ash ready, and Elm short. README.md says that making a priority van ready comes before any number of vans without priority. Oak charges from 19:00, Ash from 22:00, and Oak again from 01:45, which takes two changes. The program prints just that if Elm is left out of the file.
- **What it did:** Ash is never plugged in, and is `SHORT by 35.00 kWh (priority)`, or 140 km. Elm has the charger from 23:00 to 04:00, and is short too. So only 1 of 3 is ready, where 2 could be.

On 17 of about 6,200 random nights with one charger and three or four vans, adding a van without priority left one more priority van short.

### Bug 5: a van waits for a cheaper hour, and leaves the next van on its charger short
- **Input:** 90 pairs, with `prices` of 0.3 from 17:00 and 0.1 from 23:00.
- **Right answer:** L11 ready. SPEC.md and rule 3 of NOTES.md say that a cheaper hour is never chosen if it would leave a van short.
- **What it did:** E75 sits on C60 at 0 W from 21:15 until the price falls at 23:00, and then charges until 02:30. L11 has C60 from then until it leaves, and is `SHORT by 0.55 kWh`. Moving E75's last quarter hour to 21:15, and the swap to 02:15, makes both ready and touches no other van. Six other vans are short too.

### Bug 6: a van keeps its charger for its reserve, and leaves the next van short
- **Input:** 60 pairs, with `"reserve_percent": 20`.
- **Right answer:** E45 ready, by rule 7 of NOTES.md.
- **What it did:** E6 has covered its route by 00:45, but charges on C5 until 01:15, and leaves with 6.68 kWh of reserve. E45 has C5 next, and is `SHORT by 0.55 kWh`. Making that swap at 01:00 makes both ready and touches no other van. One other van is short too.

### Bug 7: whether three vans are ready depends on their order in the file
- **Input:** the three-van night, with no priority and the shift ending at 05:00. Elm is there from 19:00 to 02:00 with a route of 190 km, Oak from 18:00 to 07:00 with 280 km, and Ash from 21:00 to 05:00 with 170 km.
- **Right answer:** all ready, with Elm on the charger from 19:00, Ash from 23:00 and Oak from 01:30. The program prints that if the vans are listed in reverse. README.md says that the search matches trying every plan on small one-charger nights.
- **What it did:** Oak goes first, Elm is `SHORT by 0.28 kWh`, and the exit code is 1. The charger gives nothing from 04:30.

### For the owner to decide
README.md or NOTES.md allows each of these. I saw each one.
- **A large depot can be far short with power to spare.** README.md warns of this for a limit that binds, and NOTES.md for any large depot. The depot of pairs, unchanged, leaves 1 of 100 vans short (by 55 kWh), 11 of 200 and 268 of 1,000. For 200 vans the search stops after about 5 seconds, though NOTES.md would allow minutes when the limit binds. Giving the E vans priority makes all 200 ready.
- **A replan can be worse than carrying on, with no warning.** It doesn't know the evening's plan. I replanned about 4,700 nights of 3 to 14 vans from just where their own plans had got to, with nothing gone wrong. Six had one more van short than the plan that they replaced, and in two of those every van had been ready. A further search of one-charger nights with every van ready found none.
- **Asking for full batteries is slow.** With 7 vans, 7 chargers and 28 kW, `"reserve_percent": 100` took 78 seconds, and 10 took 2.

### What else I tried, and found no bug in
- About 15,000 generated plans and replans, most on nights when the clocks change, in London, Santiago, Lord Howe Island and Troll. I acted out those that weren't refused in real minutes, reading a repeated time both ways. The limit, plugs, shifts, outages, charges and cost were all right.
- About 20,000 such nights, for crashes, hangs and fallbacks. They had starts from 12:00 to 23:00, stays from a minute to 24 hours, chargers and limits of 0 W, tiny batteries and the ends of each curve's range.
- 100 tight nights with no minimums, a charger for each van and batteries that slow down, built from known answers. Every van was ready, with and without a tariff or a reserve.
- A byte order mark and CRLF, control characters in a name, a `start` in the repeated hour or in the years 1 and 9999, wrong zone names, and a building entry for every minute.
