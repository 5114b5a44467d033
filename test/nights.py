"""Nights of any size, for the scripts here and in slow/."""
import random

from clock import clock, minute_of

MODELS = [
    {"name": "Large", "battery_kwh": 89, "wh_per_km": 350, "max_watts": 11_000},
    {"name": "Medium", "battery_kwh": 68, "wh_per_km": 300, "max_watts": 11_000},
    {"name": "Small", "battery_kwh": 45, "wh_per_km": 210, "max_watts": 7_400},
]


def random_night(rng, van_count):
    """Almost every field is drawn, so it often has short vans, odd batteries or negative prices."""
    charger_count = max(1, van_count * 2 // 5)
    limit = charger_count * rng.randrange(5_000, 16_000)
    shift = rng.randrange(400)
    return {
        "start": "2027-01-08T17:00",
        "time_zone": "Europe/London",
        "site_limit_watts": limit,
        "reserve_percent": rng.choice([0, 10]),
        "building": [
            {"from": clock(minute), "watts": rng.randrange(limit // 2)}
            for minute in [0] + sorted(rng.sample(range(1, 900), 3))
        ],
        "prices": [
            {"from": clock(minute), "per_kwh": rng.randrange(-5, 60) / 100}
            for minute in range(0, 900, rng.choice([30, 240]))
        ],
        "attendant": {
            "hours": [{"from": clock(shift), "to": clock(shift + rng.randrange(60, 480))}],
            "max_changes": rng.randint(van_count // 3, van_count),
            "max_changes_per_quarter": rng.randint(1, charger_count),
        },
        "chargers": [
            {"name": f"C{number}", "max_watts": rng.choice([7_400, 11_000, 50_000])}
            for number in range(charger_count)
        ],
        "models": [
            {
                "name": name,
                "battery_kwh": rng.randrange(40, 90),
                "wh_per_km": 250,
                "max_watts": rng.choice([7_400, 11_000, 40_000]),
                "slows_at_percent": rng.choice([50, 80, 100]),
                "watts_when_full": rng.choice([0, 1_000, 3_000]),
                "efficiency_percent": rng.randint(85, 100),
            }
            for name in "XY"
        ],
        "vans": [
            {
                "name": f"V{number}",
                "model": rng.choice("XY"),
                "returns": clock(rng.randrange(420)),
                "battery_percent": rng.randrange(60),
                "leaves": clock(rng.randrange(420, 900)),
                "route_km": rng.randrange(60, 200),
            }
            for number in range(van_count)
        ],
    }


def ordinary_van(rng, number):
    """Its route takes 40% to 88% of its battery, so with a reserve it often has to slow down."""
    model = rng.choice(MODELS)
    return {
        "name": f"V{number}",
        "model": model["name"],
        "returns": clock(rng.randrange(300)),
        "leaves": clock(rng.randrange(720, 900)),
        "battery_percent": rng.randint(20, 60),
        "route_km": model["battery_kwh"] * rng.randint(40, 88) * 10 // model["wh_per_km"],
    }


def make_chargers(rng, count, ratings):
    return [{"name": f"C{number}", "max_watts": rng.choice(ratings)} for number in range(count)]


def ordinary_night(seed, van_count, charger_count, limit):
    rng = random.Random(seed)
    return {
        "start": "2027-01-08T17:00",
        "time_zone": "Europe/London",
        "site_limit_watts": limit,
        "reserve_percent": 10,
        "building": [
            {"from": "17:00", "watts": limit // 4},
            {"from": "20:00", "watts": limit // 10},
            {"from": "05:00", "watts": limit // 5},
        ],
        "prices": [
            {"from": "17:00", "per_kwh": 0.38},
            {"from": "20:00", "per_kwh": 0.24},
            {"from": "00:30", "per_kwh": 0.09},
            {"from": "05:30", "per_kwh": 0.22},
        ],
        "attendant": {
            "hours": [{"from": "21:00", "to": "03:00"}],
            "max_changes": van_count // 2,
            "max_changes_per_quarter": van_count // 2,
        },
        "models": MODELS,
        "vans": [ordinary_van(rng, number) for number in range(van_count)],
        "chargers": make_chargers(rng, charger_count, [7_400, 11_000]),
    }


def gone_wrong(rng, night, minute):
    """The night as a replan from this minute, with priority vans and chargers that fail."""
    for van in night["vans"]:
        van["priority"] = rng.random() < 0.25
    for charger in night["chargers"]:
        starts = [rng.randrange(700) for _ in range(rng.choice([0, 0, 0, 1, 2]))]
        charger["out_of_service"] = [
            {"from": clock(start), "to": clock(rng.randint(start + 1, 900))} for start in starts
        ]

    parked = [
        {"name": van["name"], "battery_percent": van["battery_percent"] + rng.randrange(15)}
        for van in night["vans"]
        if minute_of(van["returns"]) < minute < minute_of(van["leaves"])
    ]
    rng.shuffle(parked)
    for van, charger in zip(parked, night["chargers"]):
        if rng.random() < 0.8:
            van["charger"] = charger["name"]
    night["now"] = {"time": clock(minute), "changes_made": rng.randrange(3), "vans": parked}
    return night


def with_minimums(rng, night, choices):
    """Gives each charger one of these minimums. One above its rating makes it just on or off."""
    for charger in night["chargers"]:
        charger["min_watts"] = min(rng.choice(choices), charger["max_watts"])
    return night


def depot_of_pairs(pairs, has_tariff=False, reserve_percent=0):
    """Each charger can serve an E van that leaves early and then an L van, with an hour to spare."""
    def vans(letter, returns, leaves):
        van = {"model": "Big", "returns": returns, "leaves": leaves, "battery_percent": 20}
        return [{**van, "name": f"{letter}{number}", "route_km": 250} for number in range(pairs)]

    tariff = [{"from": "17:00", "per_kwh": 0.3}, {"from": "23:00", "per_kwh": 0.1}]
    return {
        "start": "2027-01-08T17:00",
        "time_zone": "Europe/London",
        "site_limit_watts": 22_000 * pairs,
        "reserve_percent": reserve_percent,
        "building": [{"from": "17:00", "watts": 0}],
        "prices": tariff if has_tariff else [{"from": "17:00", "per_kwh": 0.2}],
        "attendant": {
            "hours": [{"from": "21:00", "to": "03:00"}],
            "max_changes": pairs,
            "max_changes_per_quarter": pairs,
        },
        "chargers": [{"name": f"C{number}", "max_watts": 11_000} for number in range(pairs)],
        "models": [{"name": "Big", "battery_kwh": 100, "wh_per_km": 300, "max_watts": 11_000}],
        "vans": vans("L", "18:00", "08:00") + vans("E", "19:00", "03:00"),
    }
