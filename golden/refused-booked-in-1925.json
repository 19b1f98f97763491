{
  "defendant": "Pat Doe",
  "hearing": "2026-01-01",
  "cases": [{"number": "A", "sentence": {"term": {"days": 30}}}],
  "custody": [
    {"jail": "County", "from": "2025-12-20", "held_on": ["A"]},
    {"jail": "County", "from": "1925-12-31", "to": "1926-01-02", "held_on": ["A"]}
  ]
}
