{
  "defendant": "Pat Doe",
  "hearing": "2026-06-01",
  "rules": {"partial_days": {"minimum_hours": 8}},
  "cases": [{"number": "A", "sentence": {"term": {"days": 30}}}],
  "custody": [
    {"jail": "City", "from": "2026-05-01 09:00", "to": "2026-05-02 09:00", "held_on": ["A"]},
    {"jail": "County", "from": "2026-05-10 09:00", "to": "2026-05-12", "held_on": ["A"]}
  ]
}
