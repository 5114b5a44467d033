#!/usr/bin/env python3
"""Audits replans from any time of night, with priority vans and chargers out of service."""
import random

from audit import audit
from nights import gone_wrong, random_night

for seed, size in enumerate(4 * list(range(1, 11)) + [30]):
    print(f"replan {seed}, with {size} vans", flush=True)
    rng = random.Random(seed)
    audit(gone_wrong(rng, random_night(rng, size), rng.randrange(0, 600, 15)))
