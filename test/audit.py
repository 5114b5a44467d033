"""Runs the built program on a night, and acts out the printed plan minute by minute.

It knows only the input and the printed text, so it also checks the reading and the printing.
"""
import json
import os
import re
import subprocess
import time
from collections import namedtuple
from fractions import Fraction

from clock import clock, minute_of

NIGHT_MINUTES = 900

# The rows of the printed tables, without their headings. `summary` is by its rows' labels.
Printed = namedtuple("Printed", "summary settings drivers swaps departures")

# `short` holds the names of the short vans, and `draws` the chargers' watts in each minute.
# `settings`, `swaps` and `departures` are the rows of the printed tables.
Outcome = namedtuple("Outcome", "short draws seconds settings swaps departures")


def audit(night):
    began = time.monotonic()
    run = subprocess.run(
        [os.environ["PROGRAM"], "-"], input=json.dumps(night), capture_output=True, text=True
    )
    seconds = time.monotonic() - began
    assert run.stdout and "warning" not in run.stderr, run.stderr
    plan = parse_plan(run.stdout)

    depot = Depot(night)
    check_lists(depot, plan)
    for minute in range(depot.first_minute, NIGHT_MINUTES):
        depot.change_plugs(plan, minute)
        depot.charge(plan, minute)

    check_surplus(depot, plan)
    check_departures(depot, plan)
    check_summary(depot, plan)
    short = depot.short_vans()
    assert run.returncode == (1 if short else 0)
    return Outcome(short, depot.draws, seconds, plan.settings, plan.swaps, plan.departures)


def parse_plan(text):
    summary, *tables = (
        [re.split(r"  +", line) for line in section.splitlines()[1:]]
        for section in text.split("\n\n")
    )
    return Printed(dict(summary), *(table[1:] for table in tables))


class Depot:
    """The plugs and charges as the night goes on. Each step asserts that it could be done."""

    def __init__(self, night):
        self.night = night
        self.now = night.get("now", {"time": clock(0), "vans": []})
        self.first_minute = minute_of(self.now["time"])
        self.parked = {van["name"]: van for van in self.now["vans"]}
        self.vans = {
            van["name"]: {**van, **self.parked.get(van["name"], {})}
            for van in night["vans"]
            if minute_of(van["leaves"]) > self.first_minute
        }
        models = {model["name"]: with_defaults(model) for model in night["models"]}
        self.model_of = {name: models[van["model"]] for name, van in self.vans.items()}
        self.chargers = {
            charger["name"]: {"min_watts": 0, "out_of_service": [], **charger}
            for charger in night["chargers"]
        }
        self.kwh = {
            name: Fraction(van["battery_percent"] * self.model_of[name]["battery_kwh"], 100)
            for name, van in self.vans.items()
        }
        self.plugged = dict.fromkeys(self.chargers, "-")
        self.plugged.update(
            {van["charger"]: name for name, van in self.parked.items() if "charger" in van}
        )
        self.draws = [0] * NIGHT_MINUTES

    def change_plugs(self, plan, minute):
        """Drivers who leave unplug, then the attendant does, and only then does anyone plug in."""
        now, attendant = clock(minute), self.night["attendant"]
        for charger, van in self.plugged.items():
            if van != "-" and self.vans[van]["leaves"] == now:
                self.plugged[charger] = "-"

        due = [swap[1:] for swap in plan.swaps if swap[0] == now]
        assert len(due) <= attendant["max_changes_per_quarter"]
        for charger, unplug, _ in due:
            assert is_within(attendant["hours"], minute)
            assert self.plugged[charger] == unplug
            self.plugged[charger] = "-"

        returning = [
            (charger, van) for van, _, charger in plan.drivers if self.vans[van]["returns"] == now
        ]
        for charger, van in returning + [(charger, van) for charger, _, van in due]:
            if "-" not in (charger, van):
                self.plug_in(charger, van, minute)

    def plug_in(self, charger, van, minute):
        assert self.plugged[charger] == "-" and van not in self.plugged.values()
        assert minute_of(self.vans[van]["returns"]) <= minute < minute_of(self.vans[van]["leaves"])
        self.plugged[charger] = van

    def charge(self, plan, minute):
        for charger, start, end, watts, van in plan.settings:
            if int(watts) != 0 and minute_of(start) <= minute < minute_of(end):
                self.charge_van(self.chargers[charger], van, int(watts), minute)
        assert self.site_watts(minute) <= self.night["site_limit_watts"]

    def charge_van(self, charger, van, watts, minute):
        assert self.plugged[charger["name"]] == van
        assert not is_within(charger["out_of_service"], minute)
        assert charger["min_watts"] <= watts <= charger["max_watts"]
        model = self.model_of[van]
        self.kwh[van] += Fraction(watts * model["efficiency_percent"], 60 * 100 * 1_000)
        self.draws[minute] += watts

        # The program works in whole watt-hours, so the curve is read one lower.
        at_least = self.kwh[van] - Fraction(1, 1_000)
        assert at_least < model["battery_kwh"] and watts <= accepted_watts(model, at_least)

    def site_watts(self, minute):
        return in_force(self.night["building"], minute)["watts"] + self.draws[minute]

    def route_wh(self, van):
        return self.vans[van]["route_km"] * self.model_of[van]["wh_per_km"]

    def short_vans(self):
        return {van for van, kwh in self.kwh.items() if kwh * 1_000 < self.route_wh(van)}


def check_lists(depot, plan):
    """The tables cover just what's still to come, with no more changes than are left."""
    assert [row[0] for row in plan.drivers] == [van for van in depot.vans if van not in depot.parked]
    assert all(minute_of(row[1]) >= depot.first_minute for row in plan.settings)
    assert all(minute_of(row[0]) >= depot.first_minute for row in plan.swaps)
    changes_left = depot.night["attendant"]["max_changes"] - depot.now.get("changes_made", 0)
    assert len(plan.swaps) <= max(changes_left, 0)


def check_surplus(depot, plan):
    """Beyond its route and reserve, a van gets only what its chargers' minimums force."""
    if not any(charger["min_watts"] for charger in depot.chargers.values()):
        return
    for charger, _, _, watts, van in plan.settings:
        if watts == "0":
            continue
        model = depot.model_of[van]
        goal_wh = depot.route_wh(van) + model["battery_kwh"] * depot.night["reserve_percent"] * 10
        surplus = (depot.kwh[van] * 1_000 - goal_wh) * 400 / model["efficiency_percent"]
        assert surplus < 1 or surplus - 1 < int(watts) == depot.chargers[charger]["min_watts"]


def check_departures(depot, plan):
    assert [row[0] for row in plan.departures] == list(depot.vans)
    short = depot.short_vans()
    for van, _, _, charge, _, status in plan.departures:
        assert 0 <= depot.kwh[van] - Fraction(charge.split()[0]) < Fraction(1, 100)
        assert status.startswith("SHORT") == (van in short)


def check_summary(depot, plan):
    # The plan, and so its peak, ends with the quarter hour in which the last van leaves.
    last_departure = max((minute_of(van["leaves"]) for van in depot.vans.values()), default=0)
    minutes = range(depot.first_minute, NIGHT_MINUTES)
    planned = [minute for minute in minutes if minute - minute % 15 < last_departure]
    peak = max(map(depot.site_watts, planned), default=0)
    assert plan.summary["Peak draw"].startswith(f"{peak} W")

    assert abs(float(plan.summary["Cost"]) - cost_of(depot.draws, depot.night["prices"])) < 0.0051
    ready = len(depot.vans) - len(depot.short_vans())
    assert plan.summary["Vans ready"].startswith(f"{ready} of {len(depot.vans)}")


def in_force(entries, minute):
    return [entry for entry in entries if minute_of(entry["from"]) <= minute][-1]


def is_within(periods, minute):
    return any(minute_of(period["from"]) <= minute < minute_of(period["to"]) for period in periods)


def cost_of(draws, prices):
    by_minute = (watts * in_force(prices, minute)["per_kwh"] for minute, watts in enumerate(draws))
    return sum(by_minute) / 60_000


def with_defaults(model):
    tenth = -(-model["max_watts"] // 10)
    return {"slows_at_percent": 80, "watts_when_full": tenth, "efficiency_percent": 90, **model}


def accepted_watts(model, kwh):
    percent = kwh * 100 / model["battery_kwh"]
    if percent <= model["slows_at_percent"] or model["slows_at_percent"] == 100:
        return model["max_watts"]
    along = (percent - model["slows_at_percent"]) / (100 - model["slows_at_percent"])
    return model["max_watts"] - along * (model["max_watts"] - model["watts_when_full"])
