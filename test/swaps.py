#!/usr/bin/env python3
"""Audits a large depot that's short of chargers, but has power and plug changes to spare.

While any van is never plugged in and goes short, no charger may be done for the night by the time
of the attendant's last change.
"""
from audit import audit
from clock import minute_of
from nights import ordinary_night

night = ordinary_night(3, 800, 168, 7_520_000)
night["attendant"]["max_changes"] = 800
plan = audit(night)
assert len(plan.swaps) < 800 and plan.short - {van for *_, van in plan.settings}

still_busy = {
    charger
    for charger, _, end, watts, _ in plan.settings
    if watts != "0" and minute_of(end) > minute_of("02:45")
}
wasted = {charger["name"] for charger in night["chargers"]} - still_busy
assert not wasted, wasted
