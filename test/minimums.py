#!/usr/bin/env python3
"""Audits plans and replans whose chargers have minimums.

On an ordinary night, real chargers' minimums should leave no van short, and add little to the cost.
"""
import random

from audit import audit, cost_of
from nights import gone_wrong, ordinary_night, random_night, with_minimums

for seed, size in enumerate(3 * list(range(1, 9))):
    print(f"night {seed}, with {size} vans", flush=True)
    rng = random.Random(seed)
    night = with_minimums(rng, random_night(rng, size), [0, 1_400, 4_100, 11_000])
    audit(gone_wrong(rng, night, rng.randrange(0, 600, 15)) if seed % 2 else night)

for seed, depot in enumerate([(3, 2, 12_000), (5, 3, 18_000), (7, 4, 24_000)]):
    night = ordinary_night(seed, *depot)
    without = cost_of(audit(night).draws, night["prices"])
    plan = audit(with_minimums(random.Random(seed), night, [1_400, 4_100]))
    assert not plan.short
    assert cost_of(plan.draws, night["prices"]) < 1.05 * without
