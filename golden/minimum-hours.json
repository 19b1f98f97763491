{
  "defendant": "Pat Doe",
  "hearing": "2026-06-01",
  "rules": {"partial_days": {"minimum_hours": 8}},
  "cases": [{"number": "A", "sentence": {"term": {"days": 30}}}],
  "custody": [
    {"jail": "City", "from": "2026-05-01 16:01", "to": "2026-05-03 07:59", "held_on": ["A"]},
    {"jail": "City", "from": "2026-05-10 01:00", "to": "2026-05-10 05:00", "held_on": ["A"]},
    {"jail": "City", "from": "2026-05-10T20:00", "to": "2026-05-11 08:00", "held_on": ["A"]},
    {"jail": "City", "from": "2026-05-15 01:00", "to": "2026-05-15 03:00", "held_on": ["A"]},
    {"jail": " CITY ", "from": "2026-05-15 20:00", "to": "2026-05-15 22:00", "held_on": ["A"]},
    {"jail": "City", "from": "2026-05-20 01:00", "to": "2026-05-20 02:00", "held_on": ["A"]},
    {"jail": "County", "from": "2026-05-20 20:00", "to": "2026-05-20 21:00", "held_on": ["A"]},
    {"jail": "County", "from": "2026-05-25 01:00", "to": "2026-05-25 06:00", "held_on": ["A"]},
    {"jail": "County", "from": "2026-05-25 02:00", "to": "2026-05-25 07:00", "held_on": ["A"]}
  ]
}
