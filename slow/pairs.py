#!/usr/bin/env python3
"""Checks that every van is ready in the depot of pairs, at each size, tariff and reserve.

It takes about ten minutes. Run it as PROGRAM=tmp/vancharge slow/pairs.py
"""
import sys
from itertools import product
from pathlib import Path

sys.path.insert(0, str(Path(__file__).resolve().parent.parent / "test"))
from audit import audit
from nights import depot_of_pairs

for case in product([50, 60, 90, 100, 500], [False, True], [0, 20]):
    outcome = audit(depot_of_pairs(*case))
    print(f"pairs, tariff and reserve {case}: {outcome.seconds:.0f} s", flush=True)
    assert not outcome.short
