#!/usr/bin/env python3
"""Audits the plans for drawn nights. To audit nights of other sizes, pass their numbers of vans."""
import random
import sys

from audit import audit
from nights import random_night

for seed, size in enumerate(sys.argv[1:] or 2 * list(range(1, 13)) + [40]):
    print(f"night {seed}, with {size} vans", flush=True)
    audit(random_night(random.Random(seed), int(size)))
