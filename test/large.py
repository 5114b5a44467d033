#!/usr/bin/env python3
"""Audits a depot so large that the search runs out of effort before it has tried every van.

There are chargers and power to spare, but the search alone leaves two unplugged and short.
"""
import random

from audit import audit
from nights import make_chargers, ordinary_night

night = ordinary_night(0, 600, 0, 5_400_000)
night["chargers"] = make_chargers(random.Random(1), 900, [2_300, 11_000, 11_000])
night["attendant"].update(max_changes=0, max_changes_per_quarter=0)
short = audit(night).short
assert not short, short
