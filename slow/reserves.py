#!/usr/bin/env python3
"""Checks that routes come before reserves, in a large depot with little power after 21:00.

It takes over a minute. Run it as PROGRAM=tmp/vancharge slow/reserves.py
"""
import random
import sys
from pathlib import Path

sys.path.insert(0, str(Path(__file__).resolve().parent.parent / "test"))
from audit import audit
from clock import clock, minute_of
from nights import make_chargers, ordinary_night

night = ordinary_night(1, 300, 0, 1_200_000)
night["chargers"] = make_chargers(random.Random(1), 300, [2_300, 11_000])
night["building"] = [{"from": "17:00", "watts": 0}, {"from": "21:00", "watts": 990_000}]
night["reserve_percent"] = 30
plan = audit(night)

stays = {van["name"]: (minute_of(van["returns"]), minute_of(van["leaves"])) for van in night["vans"]}
with_reserve = {van for van, _, _, charge, route, _ in plan.departures if charge != route}
with_reserve -= plan.short
assert plan.short and with_reserve

for minute in range(0, 900, 15):
    waiting, topping_up = set(), set()
    for _, start, end, watts, van in plan.settings:
        if not minute_of(start) <= minute < minute_of(end):
            continue
        if van in plan.short and watts == "0" and stays[van][0] <= minute <= stays[van][1] - 15:
            waiting.add(van)
        if van in with_reserve and watts != "0":
            topping_up.add(van)
    assert not (waiting and topping_up), f"{clock(minute)}: {waiting} wait for {topping_up}"
