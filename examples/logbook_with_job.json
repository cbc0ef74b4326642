{
  "vehicle": "Land Cruiser T 412 DKS",
  "odometer": 182400,
  "entries": [
    {"type": "job", "date": "2026-01-20", "done": ["major"]},
    {"type": "reading", "date": "2026-11-30", "odometer": 186900},
    {"type": "job", "date": "2026-12-01", "done": ["major"], "left_undone": ["axle oil", "roof seals"]},
    {"type": "trip", "date": "2026-12-10", "place": "Tarangire", "km": 420, "hours": 21.5, "dusty": true},
    {"type": "odometer_replaced", "date": "2026-12-12", "old_reading": 187350, "new_reading": 0},
    {"type": "trip", "date": "2026-12-22", "place": "Lake Natron", "km": 480, "hours": 19, "dusty": true, "corrugated": true, "crossings": 4},
    {"type": "reading", "date": "2027-01-05", "odometer": 510},
    {"type": "job", "date": "2027-01-09", "done": ["bush check", "air filter", "axle oil"]}
  ]
}
