{
  "start": "2027-01-08T17:00",
  "time_zone": "Europe/London",
  "site_limit_watts": 28000,
  "reserve_percent": 10,
  "building": [
    {"from": "17:00", "watts": 14000},
    {"from": "20:00", "watts": 4000},
    {"from": "05:00", "watts": 12000}
  ],
  "prices": [
    {"from": "17:00", "per_kwh": 0.38},
    {"from": "20:00", "per_kwh": 0.24},
    {"from": "00:30", "per_kwh": 0.09},
    {"from": "05:30", "per_kwh": 0.22}
  ],
  "attendant": {
    "hours": [{"from": "21:00", "to": "03:00"}],
    "max_changes": 4,
    "max_changes_per_quarter": 1
  },
  "chargers": [
    {"name": "A", "max_watts": 11000},
    {"name": "B", "max_watts": 11000, "out_of_service": [{"from": "00:40", "to": "02:30"}]},
    {"name": "C", "max_watts": 7400}
  ],
  "models": [
    {"name": "Large", "battery_kwh": 68, "wh_per_km": 310, "max_watts": 11000},
    {"name": "Small", "battery_kwh": 45, "wh_per_km": 210, "max_watts": 7400}
  ],
  "vans": [
    {"name": "Alder", "model": "Large", "returns": "17:20", "battery_percent": 22, "leaves": "06:00", "route_km": 140},
    {"name": "Birch", "model": "Large", "returns": "18:00", "battery_percent": 35, "leaves": "07:00", "route_km": 190, "priority": true},
    {"name": "Cedar", "model": "Small", "returns": "18:10", "battery_percent": 15, "leaves": "05:30", "route_km": 120},
    {"name": "Elm", "model": "Small", "returns": "19:00", "battery_percent": 40, "leaves": "06:30", "route_km": 150},
    {"name": "Hazel", "model": "Large", "returns": "19:45", "battery_percent": 18, "leaves": "06:45", "route_km": 110},
    {"name": "Larch", "model": "Small", "returns": "20:30", "battery_percent": 70, "leaves": "07:30", "route_km": 60},
    {"name": "Maple", "model": "Large", "returns": "01:20", "battery_percent": 12, "leaves": "07:15", "route_km": 125}
  ],
  "now": {
    "time": "01:00",
    "changes_made": 1,
    "vans": [
      {"name": "Alder", "battery_percent": 66, "charger": "B"},
      {"name": "Birch", "battery_percent": 39, "charger": "A"},
      {"name": "Cedar", "battery_percent": 55, "charger": "C"},
      {"name": "Elm", "battery_percent": 80},
      {"name": "Hazel", "battery_percent": 18},
      {"name": "Larch", "battery_percent": 70}
    ]
  }
}
