{
  "defendant": "Pat Doe",
  "hearing": "2026-06-01",
  "rules": {"partial_day": "overnight"},
  "cases": [{"number": "A", "sentence": {"term": {"days": 30}}}],
  "custody": [{"jail": "County", "from": "2026-05-01", "held_on": ["A"]}]
}
