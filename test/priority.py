#!/usr/bin/env python3
"""Audits a large replan that's short of chargers, where the search runs out of effort.

Hundreds of vans go short, but there's room for every one that has priority.
"""
import random

from audit import audit
from clock import minute_of
from nights import gone_wrong, ordinary_night

night = gone_wrong(random.Random(1), ordinary_night(0, 1_000, 200, 10_000_000), minute_of("00:00"))
short = audit(night).short
with_priority = {van["name"] for van in night["vans"] if van["priority"]}
assert short and not short & with_priority, short & with_priority
