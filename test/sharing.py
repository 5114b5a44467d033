#!/usr/bin/env python3
"""Checks that every van is ready on tight nights where two to four vans have to share the power.

Each night is built around a hidden plan that keeps the chargers' minimums, and the routes need all
that it delivers. So no tariff or reserve may leave a van short.
"""
import random

from audit import audit
from clock import clock
from nights import ordinary_night, with_minimums


def hidden_settings(rng, chargers, spare):
    """Starts the chargers in a random order while there's room, and shares out the rest unevenly."""
    running = []
    for charger in rng.sample(chargers, len(chargers)):
        if charger["min_watts"] <= spare:
            running.append(charger)
            spare -= charger["min_watts"]
    for charger in running:
        most = min(spare, charger["max_watts"] - charger["min_watts"])
        extra = most if charger is running[-1] else rng.randrange(0, most + 1, 100)
        spare -= extra
        yield charger["name"], charger["min_watts"] + extra


def tight_night(seed):
    rng = random.Random(seed)
    count, quarters = rng.randint(2, 4), rng.randint(4, 32)
    limit, busy_until = rng.randrange(12_000, 16_000, 1_000), rng.randrange(1, quarters)
    night = with_minimums(rng, ordinary_night(seed, 0, count, limit), [4_100, 4_100, 6_000])
    ends = {
        charger["name"]: rng.choice([quarters, rng.randint(quarters // 2, quarters)])
        for charger in night["chargers"]
    }
    drawn = dict.fromkeys(ends, 0)
    for quarter in range(quarters):
        in_use = [charger for charger in night["chargers"] if quarter < ends[charger["name"]]]
        spare = limit - (3_000 if quarter < busy_until else 0)
        for name, watts in hidden_settings(rng, in_use, spare):
            drawn[name] += watts

    night["reserve_percent"] = rng.choice([0, 10])
    night["building"] = [
        {"from": "17:00", "watts": 3_000},
        {"from": clock(15 * busy_until), "watts": 0},
    ]
    night["models"] = [
        {"name": "M", "battery_kwh": 200, "wh_per_km": 25, "max_watts": 11_000, "efficiency_percent": 100}
    ]
    night["vans"] = [
        {
            "name": f"V{name}",
            "model": "M",
            "returns": "17:00",
            "battery_percent": 0,
            "leaves": clock(15 * end),
            "route_km": drawn[name] // 100,
        }
        for name, end in ends.items()
    ]
    return night


short_nights = [seed for seed in range(50) if audit(tight_night(seed)).short]
assert not short_nights, short_nights
