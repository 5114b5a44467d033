# Overnight Van Charging

`vancharge` is a command for the manager of a depot that has more electric vans than chargers, and a grid connection that can't run every charger at once. You describe the night in a file, and it prints a plan. The plan says what each charger is set to in each quarter hour, where the drivers plug in, which plugs the night attendant changes, and how much charge each van will leave with.

It first gets as many vans ready for their routes as it can, starting with those that have priority. Then it adds any reserve that you ask for, then it cuts the cost, and then it saves the attendant work. It buys only what the routes and reserves need, and what a charger's minimum forces.

## Planning a night

From this folder, build the command, and run it on the example, a depot with seven vans and three chargers:

    stet build -o tmp/vancharge
    tmp/vancharge examples/depot.json

After a few seconds it prints this plan, which is shortened here at each `...`:

    CHARGING PLAN FOR FRI 8 JAN 2027
    Vans ready     7 of 7
    Energy bought  204.60 kWh
    Cost           31.18
    Peak draw      28000 W of 28000 W, counting the building

    CHARGER SETTINGS
    Charger  From   To     Watts  Van
    A        17:00  19:00      0  -
    A        19:00  20:00      0  Elm
    A        20:00  21:00   7400  Elm
    A        21:00  21:15   5995  Elm
    ...

    DRIVERS ON RETURN
    Van    Returns  Plug into
    Alder  17:20    B
    Birch  18:00    -
    ...

    ATTENDANT'S SWAP LIST
    Time   Charger  Unplug  Plug in
    01:00  A        Elm     Birch
    01:30  B        Alder   Maple
    01:45  C        Cedar   Hazel

    CHARGE AT DEPARTURE
    Van    Leaves  Battery     Charge      Route  Status
    Alder  06:00       73%  50.20 kWh  43.40 kWh  ready
    Birch  07:00       96%  65.70 kWh  58.90 kWh  ready
    ...

A dash means no van, or no charger. Drivers plug in where the plan says when they return, and unplug when they leave. Every other change is a line of the attendant's swap list, where one charger's plug comes out of a van, goes into a van, or both. Each line counts as one plug change.

Read the last table first. Each van has one of these statuses:

| Status | What it means |
|-|-|
| `ready` | The van has enough for its route and its reserve. |
| `ready (reserve not met)` | The van has enough for its route, and counts as ready. |
| `SHORT by 2.50 kWh` | The van lacks that much for its route. |
| `SHORT by 2.50 kWh (battery too small)` | Even a full battery wouldn't cover the route. The van is still charged toward full. |

The exit code is 0 if every van is ready, 1 if the plan leaves a van short, 2 if the input is refused, and 3 if the plan couldn't be written. A closed pipe gives 141. To read the night from standard input, give `-` in place of the file.

## Describing your night

Copy [examples/depot.json](examples/depot.json) and change it. Power is in whole watts. A time such as `"06:30"` is on the depot's clock, in the 24 hours after `start`. A van's or a charger's name can't be just `-`, with or without spaces around it, since the plan prints that for none.

| Field | What it holds |
|-|-|
| `start` | When the plan begins, on a quarter hour, as in `"2027-01-08T17:00"`. For a shift or an outage that has begun, or a van that's back and still has its driver, give this time of day. |
| `time_zone` | A name such as `"Europe/London"`, so that the plan is right when the clocks change. |
| `site_limit_watts` | The most that the building and the chargers may draw together. |
| `reserve_percent` | Optional. How much of its battery each van should have left after its route. It's 0 if left out. |
| `building` | The building's own use, as `from` and `watts`. The first entry is from the start, and each lasts until the next. |
| `prices` | The tariff, as `from` and `per_kwh`, listed in the same way. Each `from` is on a quarter hour, and a price may be negative. |
| `attendant` | Optional. `hours` lists shifts as `from` and `to`. `max_changes` limits the night's plug changes, and the optional `max_changes_per_quarter` those in a quarter hour. |
| `chargers` | Each has a `name` and `max_watts`. The optional `min_watts` is the least that it can run at, from 0 (if left out) to its `max_watts`. The optional `out_of_service` lists periods as `from` and `to`, which may overlap. The charger is set to 0 W in each quarter hour that one touches, though a van may wait on it. |
| `models` | Each kind of van has a `name`, `battery_kwh`, `wh_per_km` and `max_watts`. |
| `vans` | Each has a `name`, a `model`, when it `returns`, its `battery_percent` then, when it `leaves`, and its `route_km`. With `"priority": true`, making it ready comes before any number of vans without priority. If it's still short, its status ends in `(priority)`. Its reserve has no priority. |
| `now` | Optional. How things stand, for a replan. See below. |

A battery takes `max_watts` up to `slows_at_percent` (80), and then less and less, down to `watts_when_full` (a tenth of `max_watts`). It stores `efficiency_percent` (90) of what it draws. A model can set those three.

## Chargers that can't give a trickle

If a charger stops when it's set too low, give it a `min_watts`:

    {"name": "A", "max_watts": 11000, "min_watts": 4100}

Each of this charger's settings is 0 W, or at least 4,100 W, and a van may wait on it at 0 W. If `min_watts` equals `max_watts`, the charger is just on or off.

A van that needs less than the minimum to finish gets the minimum. Its other quarter hours are turned down to make up for it: the dearest first, and of those at one price, the latest. What's left over is bought, and counts in the totals.

A battery is never given more than it takes. So a van stops charging once its battery takes less than the minimum, or has no room for a quarter hour of it, and is marked if that leaves it short or without its reserve. With the default curve, an 11,000 W van on the charger above stops at about 94%.

This matters most on a charger that's just on or off. On one of 11,000 W, that van stops at about 80%, and a van that takes only 7,400 W gets nothing all night. The plan marks such a van as short, but doesn't say why.

## Replanning in the night

If something goes wrong, you can plan the rest of the night again. Keep the evening's file, with its `start`, and add `now`. Change a late van's `returns`, and give a failed charger its `out_of_service`.

| Field of `now` | What it holds |
|-|-|
| `time` | When the replan begins, on a quarter hour. It can't be a time that the clocks skip or show twice. |
| `changes_made` | Optional. The plug changes made so far, which come off `max_changes`. It's 0 if left out. |
| `vans` | Just the vans that returned before `time` and leave after it. Each has its `name`, its `battery_percent` at `time`, and its `charger` if it's on one. |

Their drivers have gone, so those vans stay as listed until the attendant moves them or they leave. To move one between chargers takes a change at each. The settings and totals run from `time`, and vans that have left aren't shown.

Take care with `time`. One that's just before `start` means the next day, when every van has left, so the plan says `0 of 0` and the exit code is 0.

[examples/replan.json](examples/replan.json) is the night above at 01:00. Charger B is out from 00:40 to 02:30, Maple won't be back until 01:20, and Birch has priority. Its `now` begins:

    "now": {
      "time": "01:00",
      "changes_made": 1,
      "vans": [
        {"name": "Alder", "battery_percent": 66, "charger": "B"},

Plan it as you would any night:

    tmp/vancharge examples/replan.json

It prints:

    CHARGING PLAN FOR FRI 8 JAN 2027, FROM 01:00
    Vans ready     7 of 7
    Energy bought  122.35 kWh
    Cost           14.49
    Peak draw      28000 W of 28000 W, counting the building

    CHARGER SETTINGS
    Charger  From   To     Watts  Van
    A        01:00  02:30  11000  Birch
    ...
    B        01:00  01:15      0  Alder
    B        01:15  02:30      0  Maple
    B        02:30  05:00  11000  Maple
    ...

    DRIVERS ON RETURN
    Van    Returns  Plug into
    Maple  01:20    B

    ATTENDANT'S SWAP LIST
    Time   Charger  Unplug  Plug in
    01:15  B        Alder   -
    01:30  C        Cedar   Alder
    02:15  C        Alder   Hazel

    CHARGE AT DEPARTURE
    Van    Leaves  Battery     Charge      Route  Status
    Alder  06:00       73%  49.87 kWh  43.40 kWh  ready (reserve not met)
    Birch  07:00       91%  62.25 kWh  58.90 kWh  ready (reserve not met)
    ...

## How sure you can be

You can rely on a plan to keep within the site's limit, and to name every van that its settings leave short. What you can't be sure of is that it's the best plan. `SHORT` means that the search found no way to make the van ready, and a cheaper plan may exist too.

### What is proved

The compiler proves these of every plan and replan, from the fields of your file to the numbers that go into the tables. src/promises.stet states the main ones exactly.

- **The site's limit is kept.** The building and the chargers together are within it at every minute. The building counts at its highest use in each quarter hour.
- **Each van's charge is right.** It's what the van's settings add up to, less its losses, and the van is marked `SHORT` just when that's below its route.
- **Every setting can be run.** A van draws power only while it's plugged into a charger that's in service, in quarter hours that it's at the depot for the whole of. It gets no more than the charger can give or its battery takes, to within two watt-hours on the battery's curve. No charger is set above 0 W and below its minimum.
- **The swap list is complete.** It has every plug change that the drivers don't make, in order of time, and no other. No plug counts as free while its van may still be there, even when the clocks go back.
- **A replan starts from what you gave.** It uses your charges and plugs, and the changes already made come off the attendant's limit.
- **A short van isn't kept from spare power or an idle charger,** within the bounds that are given under "What a short van is owed".
- **A minimum buys no more than it forces.** On a night with minimums, no setting could be turned down and still cover its van's route and reserve. So a van gets less than one quarter hour at `min_watts` beyond them.

### What is checked on every run

Two checks run before anything is printed, and each is proved to accept just the plans that keep its rule. No night is known to fail either one, but that's only tested.

- **People can make every plug change.** A driver or the attendant is there for each, its van is at the depot and on no other charger, and both of the attendant's limits are kept. If this check failed, the command would stop with no plan.
- **A cheaper hour costs no van its route.** Each van gets as much for its route as in a first plan that's made without prices, and gets less of its reserve only if a short van gets more. It's proved to follow that no tariff gives a van less of its route than one price above 0, all night, would. If this check failed, you'd get that first plan and its exit code, with a warning on standard error.

### What is only tested

- **Reading and printing.** This covers parsing the file, accepting and refusing nights, matching names and converting times in your time zone. It also covers laying out the tables, the drivers' list, the `reserve not met` mark, the totals, the warning and the exit code. The tests act out printed plans minute by minute, on nights when the clocks don't change.
- **Finding a plan that makes the vans ready.** On small nights, the tests compare the search with trying every plan, or give it tight nights that are known to have an answer. A depot whose like chargers can each serve an early van and then a late one, with power to spare, has every van ready. That's tested up to 500 chargers, with and without a tariff and a reserve.
- **Priority and reserves.** The tests check that reserves are charged, that no reserve costs a van its route, and that adding vans without priority leaves no more priority vans short. They also check that a night with no minimums buys nothing beyond the routes and reserves.
- **The cost.** The tests check that each quarter hour has the right price, that prices save money, and which quarter hours make up for a minimum.
- **That planning ends,** and doesn't crash.

### Where the search can still miss

The routes are planned first, without prices or reserves. If a van is short, they're planned again in order of departure, and if a priority van is still short, for the priority vans alone. Each short van is also tried in each charger's queue. A van that could have been ready can still be short in these cases:

- **A large depot has no slack, and vans have to trade chargers.** Only a random search moves vans between chargers, and it has too little effort for hundreds. In very tight trials with power to spare, about one van in seven was short among 1,000 on chargers of two speeds, and one in 30 among 900 that go three to a charger.
- **A large depot's limit binds,** above all with chargers of very different speeds. The search can miss a turn that needs vans on several chargers to give way.
- **Chargers have minimums, and the limit binds.** Which chargers run in each quarter hour is found by random trial. That's tested for up to four vans, and the more there are, the likelier it is to miss a tight fit.
- **A van has two stays on chargers,** and could make up in one what it gave up in the other. With the search cut short, as a large depot's is, missing that left a van short on 3 of 6,000 small nights.
- **A replan doesn't know the evening's plan,** so it can be worse than carrying on, with no warning. In an earlier version, 6 of about 4,700 replans left one more van short, though nothing had gone wrong. Compare the two before you switch.

Any of these can leave a priority van short too, though no more of them than if the other vans weren't there. A later search can also be lucky where the first ones missed, so a van that's short at one price may be ready under some tariff or reserve, and short under another.

### What a short van is owed

This is the fine print of the proved promise above. It's about a van that leaves short and not full, and the power that the building and the other vans leave.

In each whole quarter hour on a charger, the van drew all of that power that the charger and its battery allow, unless that came to less than the charger's minimum. If it ends up too full to take the minimum of a charger that it drew from, this covers just the quarter hours from its last draw on.

Nor would the van have got more by trading its plugs for any one of these, and drawing all that it could there:

1. A charger for its whole stay, if no other van that charges that night is on it then.
2. A charger until it leaves, from the attendant's first chance after that charger's vans have finished.
3. A charger that's empty when it returns, until the attendant's last chance to free it.

That doesn't cover a gap between two other vans, or a second turn on top of the one that the van has. In a replan, a trade counts only if the attendant also has time, and a change left, to undo any listed plug that's in its way. For a van that's already back, the first and third cover only the charger that it's listed on.

## How long it takes

Planning takes far longer when the site's limit binds, so allow minutes for a large depot. slow/timings.py measured these nights, which have three models, routes of 40% to 88% of a battery and a 10% reserve. They're examples, and not limits, and they've taken up to three times as long on other runs.

| Vans | Chargers | With power to spare | Under a limit that binds |
|-:|-:|-:|-:|
| 7 | 4 | 1 s | 5 s at 15 kW |
| 20 | 12 | 3 s | 32 s at 42 kW |
| 50 | 33 | 10 s | 87 s at 81 kW |
| 1,000 | 660 | 19 s | 143 s at 1,620 kW |

A replan of the largest from midnight, with failed chargers and priority vans, took 66 s and 199 s. Minimums about double the time for a night with power to spare, and make little difference when the limit binds.

A very large reserve is slow too. With seven chargers and a `reserve_percent` of 100, the example took over two minutes.

If the first search leaves a van short, there's a second, and up to three more if that van has priority. That typically adds a third to a half to the time. An overloaded depot of 1,000 vans under a limit that binds took up to nine minutes.

## Changing the program

Start with src/planner.stet, which lists the stages of planning in order. [NOTES.md](NOTES.md) has the rules that always hold, and the finer ones that this page leaves out. A change has to pass `stet prove --thorough` and `stet test --thorough --scripts`. The scripts in slow/ take minutes each, so they're run by hand.
