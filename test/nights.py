"""Ordinary nights of any size, for the scripts here and in slow/."""
import random

from audit import clock

MODELS = [
    {"name": "Large", "battery_kwh": 89, "wh_per_km": 350, "max_watts": 11_000},
    {"name": "Medium", "battery_kwh": 68, "wh_per_km": 300, "max_watts": 11_000},
    {"name": "Small", "battery_kwh": 45, "wh_per_km": 210, "max_watts": 7_400},
]


def ordinary_van(rng, number):
    """Its route takes 40% to 88% of its battery, so with a reserve it often has to slow down."""
    model = rng.choice(MODELS)
    return {
        "name": f"V{number}",
        "model": model["name"],
        "returns": clock(rng.randrange(300)),
        "leaves": clock(rng.randrange(720, 900)),
        "battery_percent": rng.randint(20, 60),
        "route_km": model["battery_kwh"] * rng.randint(40, 88) * 10 // model["wh_per_km"],
    }


def make_chargers(rng, count, ratings):
    return [{"name": f"C{number}", "max_watts": rng.choice(ratings)} for number in range(count)]


def ordinary_night(seed, van_count, charger_count, limit):
    rng = random.Random(seed)
    return {
        "start": "2027-01-08T17:00",
        "time_zone": "Europe/London",
        "site_limit_watts": limit,
        "reserve_percent": 10,
        "building": [
            {"from": "17:00", "watts": limit // 4},
            {"from": "20:00", "watts": limit // 10},
            {"from": "05:00", "watts": limit // 5},
        ],
        "prices": [
            {"from": "17:00", "per_kwh": 0.38},
            {"from": "20:00", "per_kwh": 0.24},
            {"from": "00:30", "per_kwh": 0.09},
            {"from": "05:30", "per_kwh": 0.22},
        ],
        "attendant": {
            "hours": [{"from": "21:00", "to": "03:00"}],
            "max_changes": van_count // 2,
            "max_changes_per_quarter": van_count // 2,
        },
        "models": MODELS,
        "vans": [ordinary_van(rng, number) for number in range(van_count)],
        "chargers": make_chargers(rng, charger_count, [7_400, 11_000]),
    }
