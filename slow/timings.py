#!/usr/bin/env python3
"""Measures the table of running times in README.md, and audits each plan.

It takes about ten minutes. Run it as PROGRAM=tmp/vancharge slow/timings.py
"""
import sys
from pathlib import Path

sys.path.insert(0, str(Path(__file__).resolve().parent.parent / "test"))
from audit import audit
from nights import ordinary_night

# Vans, chargers, and the site's limit in kW with power to spare and when it binds.
DEPOTS = [(7, 4, 60, 15), (20, 12, 180, 42), (50, 33, 500, 81), (1_000, 660, 10_000, 1_620)]

for vans, chargers, *limits in DEPOTS:
    for kw in limits:
        outcome = audit(ordinary_night(0, vans, chargers, kw * 1_000))
        print(f"{vans} vans, {chargers} chargers, {kw} kW: {outcome.seconds:.1f} s", flush=True)
        assert not outcome.short
