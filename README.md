# Overnight Van Charging

`vancharge` plans a night's charging for a depot that has more vans than chargers, and one power limit. It prints each charger's settings by the quarter hour, where returning drivers plug in, the attendant's swap list and each van's expected charge at departure.

It first gets as many vans ready for their routes as it can, starting with those that have priority. Then it adds any reserve, then cuts the cost, and then saves the attendant work. It buys only what the routes and reserves need, and what a charger's minimum forces.

## Running it

    stet build -o tmp/vancharge
    tmp/vancharge examples/depot.json

Use `-` to read standard input. The plan for that example includes:

    CHARGING PLAN FOR FRI 8 JAN 2027
    Vans ready     7 of 7
    Energy bought  204.60 kWh
    Cost           31.18
    Peak draw      28000 W of 28000 W, counting the building

    CHARGER SETTINGS
    Charger  From   To     Watts  Van
    A        17:00  19:00      0  -
    A        19:00  20:00      0  Elm
    A        20:00  21:00   7400  Elm
    A        21:00  21:15   5995  Elm
    ...

    ATTENDANT'S SWAP LIST
    Time   Charger  Unplug  Plug in
    01:00  A        Elm     Birch
    01:30  B        Alder   Maple
    01:45  C        Cedar   Hazel

    CHARGE AT DEPARTURE
    Van    Leaves  Battery     Charge      Route  Status
    Alder  06:00       73%  50.20 kWh  43.40 kWh  ready
    Birch  07:00       96%  65.70 kWh  58.90 kWh  ready
    ...

The exit code is 0 if every van is ready, 1 if the plan leaves a van short, 2 if the input is refused, and 3 if the plan couldn't be written. A closed pipe gives 141.

If a fault ever made the cheaper plan take charge from a van, you'd get the plan made without prices, and a warning on standard error.

Planning takes far longer when the site's limit binds, so allow minutes for a large depot. slow/timings.py measured these nights, which have three models, routes of 40% to 88% of a battery and a 10% reserve. They're examples, and not limits, and they've taken up to three times as long on other runs.

| Vans | Chargers | With power to spare | Under a limit that binds |
|-:|-:|-:|-:|
| 7 | 4 | 1 s | 5 s at 15 kW |
| 20 | 12 | 3 s | 32 s at 42 kW |
| 50 | 33 | 10 s | 87 s at 81 kW |
| 1,000 | 660 | 19 s | 143 s at 1,620 kW |

A replan of the largest from midnight, with failed chargers and priority vans, took 66 s and 199 s. Minimums about double the time for a night with power to spare, and make little difference when the limit binds.

If the first search leaves a van short, there's a second, and up to three more if that van has priority. That typically adds a third to a half to the time. An overloaded depot of 1,000 vans under a limit that binds took up to nine minutes.

## The input

Copy [examples/depot.json](examples/depot.json) and change it. Power is in whole watts. A time such as `"06:30"` is on the depot's clock, in the 24 hours after `start`. A van's or a charger's name can't be just `-`, with or without spaces around it, since the plan prints that for none.

| Field | What it holds |
|-|-|
| `start` | When the plan begins, on a quarter hour, as in `"2027-01-08T17:00"`. For a shift or an outage that has begun, or a van that's back and still has its driver, give this time of day. |
| `time_zone` | A name such as `"Europe/London"`, so that the plan is right when the clocks change. |
| `site_limit_watts` | The most that the building and the chargers may draw together. |
| `reserve_percent` | Optional. How much of its battery each van should have left after its route. It's 0 if left out. |
| `building` | The building's own use, as `from` and `watts`. The first entry is from the start, and each lasts until the next. |
| `prices` | The same, with `from` on a quarter hour and `per_kwh`, which may be negative. |
| `attendant` | Optional. `hours` lists shifts as `from` and `to`. `max_changes` limits the night's plug changes, and the optional `max_changes_per_quarter` those in a quarter hour. |
| `chargers` | Each has a `name` and `max_watts`. The optional `min_watts` is the least that it can run at, from 0 (if left out) to its `max_watts`. The optional `out_of_service` lists periods as `from` and `to`, which may overlap. The charger is set to 0 W in each quarter hour that one touches, though a van may wait on it. |
| `models` | Each kind of van has a `name`, `battery_kwh`, `wh_per_km` and `max_watts`. |
| `vans` | Each has a `name`, a `model`, when it `returns`, its `battery_percent` then, when it `leaves`, and its `route_km`. With `"priority": true`, making it ready comes before any number of vans without priority. If it's still short, its status ends in `(priority)`. Its reserve has no priority. |
| `now` | Optional. How things stand, for a replan. See below. |

A battery takes `max_watts` up to `slows_at_percent` (80), and then less and less, down to `watts_when_full` (a tenth of `max_watts`). It stores `efficiency_percent` (90) of what it draws. A model can set those three.

A plug change is one line of the swap list: one charger's plug comes out of a van, goes into a van, or both. Drivers plug in on return where the plan says so, and unplug when they leave, and that isn't counted.

## Chargers that can't give a trickle

    {"name": "A", "max_watts": 11000, "min_watts": 4100}

Each of this charger's settings is 0 W, or at least 4,100 W, and a van may wait on it at 0 W. If `min_watts` equals `max_watts`, the charger is just on or off.

A van that needs less than the minimum to finish gets the minimum. Its other quarter hours are turned down to make up for it: the dearest first, and of those at one price, the latest. What's left over is bought, and counts in the totals.

A battery is never given more than it takes. So a van stops charging once its battery takes less than the minimum, or has no room for a quarter hour of it, and is marked if that leaves it short or without its reserve. With the default curve, an 11,000 W van on the charger above stops at about 94%.

## Replanning in the night

Keep the evening's file, with its `start`, and add `now`. Change a late van's `returns`, and give a failed charger its `out_of_service`.

| Field of `now` | What it holds |
|-|-|
| `time` | When the replan begins, on a quarter hour. It can't be a time that the clocks skip or show twice. |
| `changes_made` | Optional. The plug changes made so far, which come off `max_changes`. It's 0 if left out. |
| `vans` | Just the vans that returned before `time` and leave after it. Each has its `name`, its `battery_percent` at `time`, and its `charger` if it's on one. |

Their drivers have gone, so those vans stay as listed until the attendant moves them or they leave. To move one between chargers takes a change at each. The settings and totals run from `time`, and vans that have left aren't shown.

[examples/replan.json](examples/replan.json) is the night above at 01:00. Charger B is out from 00:40 to 02:30, Maple won't be back until 01:20, and Birch has priority. Its `now` begins:

    "now": {
      "time": "01:00",
      "changes_made": 1,
      "vans": [
        {"name": "Alder", "battery_percent": 66, "charger": "B"},

`tmp/vancharge examples/replan.json` prints:

    CHARGING PLAN FOR FRI 8 JAN 2027, FROM 01:00
    Vans ready     7 of 7
    Energy bought  122.35 kWh
    Cost           14.49
    Peak draw      28000 W of 28000 W, counting the building

    CHARGER SETTINGS
    Charger  From   To     Watts  Van
    A        01:00  02:30  11000  Birch
    ...
    B        01:00  01:15      0  Alder
    B        01:15  02:30      0  Maple
    B        02:30  05:00  11000  Maple
    ...

    DRIVERS ON RETURN
    Van    Returns  Plug into
    Maple  01:20    B

    ATTENDANT'S SWAP LIST
    Time   Charger  Unplug  Plug in
    01:15  B        Alder   -
    01:30  C        Cedar   Alder
    02:15  C        Alder   Hazel

    CHARGE AT DEPARTURE
    Van    Leaves  Battery     Charge      Route  Status
    Alder  06:00       73%  49.87 kWh  43.40 kWh  ready (reserve not met)
    Birch  07:00       91%  62.25 kWh  58.90 kWh  ready (reserve not met)
    ...

## How sure you can be

The limits on power and the printed charges are proved. That a short van couldn't have been made ready is not: `SHORT` means that the search found no way. The last section says where it can miss.

**Proved,** of any plan or replan that's printed. The proofs run from the fields of the input to the numbers that go into the plan's tables. src/promises.stet states the main ones.
- At every minute of the plan, the building and the chargers together keep the site's limit. Each quarter hour carries the building's highest use in it.
- A van draws power only while it's plugged in, in quarter hours that it's at the depot for the whole of.
- A van is never taken to be away, and its plug to be free, while the clock is within its stay. That goes for both showings of a time that comes twice.
- A van draws no more than its charger's rating, or than its battery takes by the end of the quarter hour, on the curve described above. Charges are in whole watt-hours, and the curve is read to within two.
- No charger is set above 0 W and below its `min_watts`.
- On a night with any minimum, no setting could be switched off, or lowered to one that its charger can run at, and still cover its van's route and reserve. So a van that's charged ends up beyond them by less than one quarter hour at `min_watts`.
- A van draws nothing at any minute that its charger is out of service, in either showing of a time that comes twice.
- A replan starts at its `time`, with each van that's already back at its listed charge, on its listed charger or on none. Until such a van leaves, it gets or loses a plug only by a line of the swap list. The changes already made come off the attendant's limit.
- The attendant counts as there for just the quarter hours that start within a shift.
- The swap list has every plug change that the settings need and the drivers don't make, with the right vans, in order of time, and no other.
- Each van's charge is what its settings add up to, less its losses. A van is marked and counted as `SHORT` just when that's below its route.
- A van that leaves short, and not full, passed up none of the power that the building and the other vans left. In each whole quarter hour on a charger, it drew all of that power that the charger and its battery allow, unless that came to less than the charger's minimum. For a van that ends up too full to take the minimum of a charger that it drew from, this covers just the quarter hours from its last draw on.
- Nor would a short van have got more of that leftover power by trading its plugs for any one of these and drawing all that it could in each quarter hour. So somebody is charged, if any van that needs it could have a charger for its whole stay, and run it.
  - A charger for its whole stay, if no other van that charges that night is on it then.
  - A charger until it leaves, from the attendant's first chance after that charger's vans have finished.
  - A charger that's empty when it returns, until the attendant's last chance to free it.

That last rule doesn't cover a gap between two other vans, or a second turn on top of the one that the van has. In a replan, a trade counts only if the attendant also has time, and a change left, to undo any listed plug that's in its way. For a van that's already back, the first and third cover only the charger that it's listed on.

**Checked on every run,** before anything is printed. Each check is proved to accept just the plans that keep its rules. If the first failed, the program would stop with no plan. If the second did, it would print the plan made without prices. That they don't fail is only tested.
- Plugs change only when the driver or the attendant is there, both of the attendant's limits are kept, the attendant handles no van before it's surely back, and a van on a charger is within its stay and on no other.
- Each van gets at least as much for its route as in a first plan that the program makes without prices. Its reserve gets less only if a short van gets more. That first plan keeps all the rules above. It's proved to follow that no tariff gives a van less of its route than one price above 0, all night, would.

**Only tested:**
- Parsing the JSON, accepting a valid night, refusing a wrong list in `now`, matching names, and what the clock shows at each minute in a time zone, which decides who's back before a replan.
- Laying out the printed tables, the drivers' list, the `reserve not met` mark, the totals for energy, cost and peak draw, the warning and the exit code. test/audit.py acts out printed plans and replans minute by minute, on nights when the clocks don't change.
- That planning ends, and doesn't crash.
- That each quarter hour has the right price, and that prices save money.
- That reserves are charged, that no van gets more than its route and reserve on a night with no minimum, and that no reserve keeps a short van off a charger.
- That no reserve gives a van less of its route than it gets with no reserve and one price, and that adding vans without priority leaves no more priority vans short than those alone at one price. The program is built to keep both, and these tests cut the search short, as a large depot does.
- That no van is short for a turn on a charger that the other routes could do without, on small nights with power to spare and the search cut short.
- On nights with no minimum, that no van is short of power that went to another's reserve, or to a van that could have charged at a dearer time. With batteries that don't slow down, the routes get all that a maximum flow could give them on the plan's plugs. With those that do, the test only tries moving one other van. With minimums and batteries that don't slow down, the routes get all that a maximum flow could give them with the same chargers running in each quarter hour. These tests also cut the search short.
- Which quarter hours make up for a minimum, and how good a plan with minimums is. One van on a small night gets as much of its route as any settings could give it, and at the least cost if its battery doesn't slow down. Two to four vans are all made ready on 100 tight nights that are known to be solvable, half of them with nothing to spare.
- On nights with no minimum, that priority vans come first, and how good a replan is. Small replans match trying every plan: with one charger, in the vans and the energy that are short, and with two and power to spare, in the vans. On small replans that are short of power, with batteries that don't slow down, no other settings for the plan's plugs leave fewer priority vans short, or then fewer others.
- How good the plan is. With no minimums, the search matches trying every plan on small one-charger nights, does all that can be done on small nights with a charger and power for each van, and solves tight nights that are known to be solvable. With power to spare and like chargers that can each serve an early van and then a late one, every van is ready. slow/pairs.py tries that with up to 500 chargers, with and without a tariff and a reserve.

## Where the search can still miss

The routes are planned first, without seeing prices or reserves. If a van is short, they're planned again in order of departure, and if a priority van is still short, for the priority vans alone. After that, and again after the reserves and the prices, each short van is tried in each charger's queue. A van that could have been ready can still be short in these cases:

- **A large depot with no slack, where vans have to trade chargers.** A short van can join one charger's queue, but only the random search moves other vans between chargers, and that has too little effort for hundreds. In trials with power to spare and routes that need 92% of a known plan, about one van in seven was short among 1,000 on chargers of two speeds, and one in 30 among 900 that go three to a charger.
- **A large depot whose limit binds,** above all with chargers of very different speeds. Hurrying a queue uses only spare power and that queue's own, so it misses a turn that needs vans on other chargers to give way too.
- **Minimums under a limit that binds.** Which chargers run in each quarter hour is found by random trial. That's tested for up to four vans, and the more there are, the likelier it is to miss a tight fit.
- **A van with two stays on chargers** that could make up in one what it gave up in the other. With the search cut short, that left a van short on 3 of 6,000 small nights.
- **A replan** doesn't know the evening's plan, so it can miss what that had found.

Any of these can leave a priority van short too, though no more of them than if the other vans weren't there. And a later search can be lucky where the first ones missed, so a van that's short at one price may be ready under some tariff or reserve, and short under another.
