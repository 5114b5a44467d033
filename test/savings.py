#!/usr/bin/env python3
"""Checks that prices save money on ordinary nights, and leave no van short.

Each night is also planned with free electricity. If the program ignored the prices, the two
plans would cost about the same at the real prices.
"""
from audit import audit, cost_of
from nights import ordinary_night

DEPOTS = 2 * [(3, 2, 12_000), (5, 3, 18_000), (7, 4, 24_000)] + [(20, 12, 70_000)]

for seed, depot in enumerate(DEPOTS):
    night = ordinary_night(seed, *depot)
    priced = audit(night)
    blind = audit({**night, "prices": [{"from": "17:00", "per_kwh": 0}]})
    ratio = cost_of(priced.draws, night["prices"]) / cost_of(blind.draws, night["prices"])
    print(f"night {seed}: {ratio:.0%} of the cost without prices", flush=True)
    assert ratio < 0.9
    assert not priced.short
