{
  "defendant": "Pat Doe",
  "hearing": "2026-06-01",
  "rules": {"partial_days": "overnight"},
  "cases": [{"number": "A", "sentence": {"term": {"days": 90}}}],
  "custody": [
    {"jail": "City", "from": "2026-05-01 10:00", "to": "2026-05-10 23:30", "held_on": ["A"]},
    {"jail": "County", "from": "2026-05-10 23:30", "to": "2026-05-20 23:30", "held_on": ["A"]},
    {"jail": "State", "from": "2026-05-21 00:30", "held_on": ["A"]}
  ]
}
