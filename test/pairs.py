#!/usr/bin/env python3
"""Checks that every van is ready in a large depot where those that return last have to go first.

slow/pairs.py tries more sizes, with and without the tariff and the reserve.
"""
from audit import audit
from nights import depot_of_pairs

short = audit(depot_of_pairs(100, has_tariff=True, reserve_percent=20)).short
assert not short, f"{len(short)} vans are short"
