#!/usr/bin/env python3
"""Runs the built program on generated nights, and acts out each printed plan minute by minute.

It knows only the input and the printed text, so it also checks the reading and the printing.
To audit one night of another size, pass the number of vans.
"""
import json
import os
import random
import re
import subprocess
import sys
import time
from collections import namedtuple
from fractions import Fraction

START = 17 * 60


def clock(minute):
    return "%02d:%02d" % divmod((START + minute) % 1440, 60)


def minute_of(text):
    return (int(text[:2]) * 60 + int(text[3:]) - START) % 1440


def make_night(rng, van_count):
    charger_count = max(1, van_count * 2 // 5)
    limit = charger_count * rng.randrange(5_000, 16_000)
    shift = rng.randrange(400)
    return {
        "start": "2027-01-08T17:00",
        "time_zone": "Europe/London",
        "site_limit_watts": limit,
        "reserve_percent": rng.choice([0, 10]),
        "building": [
            {"from": clock(minute), "watts": rng.randrange(limit // 2)}
            for minute in [0] + sorted(rng.sample(range(1, 900), 3))
        ],
        "prices": [
            {"from": clock(minute), "per_kwh": rng.randrange(-5, 60) / 100}
            for minute in range(0, 900, rng.choice([30, 240]))
        ],
        "attendant": {
            "hours": [{"from": clock(shift), "to": clock(shift + rng.randrange(60, 480))}],
            "max_changes": rng.randint(van_count // 3, van_count),
            "max_changes_per_quarter": rng.randint(1, charger_count),
        },
        "chargers": [
            {"name": f"C{number}", "max_watts": rng.choice([7_400, 11_000, 50_000])}
            for number in range(charger_count)
        ],
        "models": [
            {
                "name": name,
                "battery_kwh": rng.randrange(40, 90),
                "wh_per_km": 250,
                "max_watts": rng.choice([7_400, 11_000, 40_000]),
                "slows_at_percent": rng.choice([50, 80, 100]),
                "watts_when_full": rng.choice([0, 1_000, 3_000]),
                "efficiency_percent": rng.randint(85, 100),
            }
            for name in "XY"
        ],
        "vans": [
            {
                "name": f"V{number}",
                "model": rng.choice("XY"),
                "returns": clock(rng.randrange(420)),
                "battery_percent": rng.randrange(60),
                "leaves": clock(rng.randrange(420, 900)),
                "route_km": rng.randrange(60, 200),
            }
            for number in range(van_count)
        ],
    }


def in_force(entries, minute):
    return [entry for entry in entries if minute_of(entry["from"]) <= minute][-1]


def is_within(periods, minute):
    return any(minute_of(period["from"]) <= minute < minute_of(period["to"]) for period in periods)


def cost_of(draws, prices):
    by_minute = (watts * in_force(prices, minute)["per_kwh"] for minute, watts in enumerate(draws))
    return sum(by_minute) / 60_000


def with_defaults(model):
    tenth = -(-model["max_watts"] // 10)
    return {"slows_at_percent": 80, "watts_when_full": tenth, "efficiency_percent": 90, **model}


def accepted_watts(model, kwh):
    percent = kwh * 100 / model["battery_kwh"]
    if percent <= model["slows_at_percent"] or model["slows_at_percent"] == 100:
        return model["max_watts"]
    along = (percent - model["slows_at_percent"]) / (100 - model["slows_at_percent"])
    return model["max_watts"] - along * (model["max_watts"] - model["watts_when_full"])


# `short` holds the names of the short vans, and `draws` the chargers' watts in each minute.
# `settings`, `swaps` and `departures` are the rows of the printed tables.
Outcome = namedtuple("Outcome", "short draws seconds settings swaps departures")


def audit(night):
    began = time.monotonic()
    run = subprocess.run(
        [os.environ["PROGRAM"], "-"], input=json.dumps(night), capture_output=True, text=True
    )
    seconds = time.monotonic() - began
    assert run.stdout and "warning" not in run.stderr, run.stderr
    summary, *tables = (
        [re.split(r"  +", line) for line in section.splitlines()[1:]]
        for section in run.stdout.split("\n\n")
    )
    settings, drivers, swaps, departures = (table[1:] for table in tables)
    state = night.get("now", {"time": clock(0), "vans": []})
    first_minute = minute_of(state["time"])
    parked = {van["name"]: van for van in state["vans"]}
    vans = {
        van["name"]: {**van, **parked.get(van["name"], {})}
        for van in night["vans"]
        if minute_of(van["leaves"]) > first_minute
    }
    assert [row[0] for row in drivers] == [name for name in vans if name not in parked]
    assert all(minute_of(row[1]) >= first_minute for row in settings)
    assert all(minute_of(row[0]) >= first_minute for row in swaps)
    models = {model["name"]: with_defaults(model) for model in night["models"]}
    kwh = {
        name: Fraction(van["battery_percent"] * models[van["model"]]["battery_kwh"], 100)
        for name, van in vans.items()
    }
    ratings = {charger["name"]: charger["max_watts"] for charger in night["chargers"]}
    minimums = {charger["name"]: charger.get("min_watts", 0) for charger in night["chargers"]}
    outages = {charger["name"]: charger.get("out_of_service", []) for charger in night["chargers"]}
    plugged = {charger: "-" for charger in ratings}
    plugged.update({van["charger"]: name for name, van in parked.items() if "charger" in van})
    attendant = night["attendant"]
    assert len(swaps) <= max(attendant["max_changes"] - state.get("changes_made", 0), 0)

    # The plan, and so its peak, ends with the quarter hour in which the last van leaves.
    last_departure = max((minute_of(van["leaves"]) for van in vans.values()), default=0)
    peak, draws = 0, [0] * 900
    for minute in range(first_minute, 900):
        now = clock(minute)
        for charger, van in plugged.items():
            if van != "-" and vans[van]["leaves"] == now:
                plugged[charger] = "-"

        due = [swap[1:] for swap in swaps if swap[0] == now]
        assert len(due) <= attendant["max_changes_per_quarter"]
        for charger, unplug, _ in due:
            assert is_within(attendant["hours"], minute)
            assert plugged[charger] == unplug
            plugged[charger] = "-"

        returning = [(charger, van) for van, _, charger in drivers if vans[van]["returns"] == now]
        for charger, van in returning + [(charger, van) for charger, _, van in due]:
            if "-" not in (charger, van):
                assert plugged[charger] == "-" and van not in plugged.values()
                assert minute_of(vans[van]["returns"]) <= minute < minute_of(vans[van]["leaves"])
                plugged[charger] = van

        total = in_force(night["building"], minute)["watts"]
        for charger, start, end, watts, van in settings:
            watts = int(watts)
            if watts == 0 or not minute_of(start) <= minute < minute_of(end):
                continue
            assert not is_within(outages[charger], minute)
            model = models[vans[van]["model"]]
            kwh[van] += Fraction(watts * model["efficiency_percent"], 60 * 100 * 1_000)
            # The program works in whole watt-hours, so the curve is read one lower.
            at_least = kwh[van] - Fraction(1, 1_000)
            assert plugged[charger] == van and at_least < model["battery_kwh"]
            assert minimums[charger] <= watts <= min(ratings[charger], accepted_watts(model, at_least))
            total += watts
            draws[minute] += watts
        assert total <= night["site_limit_watts"]
        if minute - minute % 15 < last_departure:
            peak = max(peak, total)

    # Beyond its route and reserve, a van gets only what its chargers' minimums force.
    for charger, _, _, watts, name in settings:
        if watts == "0" or not any(minimums.values()):
            continue
        model = models[vans[name]["model"]]
        reserve_wh = model["battery_kwh"] * night["reserve_percent"] * 10
        goal_wh = vans[name]["route_km"] * model["wh_per_km"] + reserve_wh
        surplus = (kwh[name] * 1_000 - goal_wh) * 400 / model["efficiency_percent"]
        assert surplus < 1 or surplus - 1 < int(watts) == minimums[charger]

    short = {
        name
        for name, van in vans.items()
        if kwh[name] * 1_000 < van["route_km"] * models[van["model"]]["wh_per_km"]
    }
    assert [row[0] for row in departures] == list(vans)
    for name, _, _, charge, _, status in departures:
        assert 0 <= kwh[name] - Fraction(charge.split()[0]) < Fraction(1, 100)
        assert status.startswith("SHORT") == (name in short)
    assert run.returncode == (1 if short else 0)
    assert dict(summary)["Peak draw"].startswith(f"{peak} W")
    assert abs(float(dict(summary)["Cost"]) - cost_of(draws, night["prices"])) < 0.0051
    assert dict(summary)["Vans ready"].startswith(f"{len(vans) - len(short)} of {len(vans)}")
    return Outcome(short, draws, seconds, settings, swaps, departures)


if __name__ == "__main__":
    for seed, size in enumerate(sys.argv[1:] or 2 * list(range(1, 13)) + [40]):
        print(f"night {seed}, with {size} vans", flush=True)
        audit(make_night(random.Random(seed), int(size)))
