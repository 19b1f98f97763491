{
  "defendant": "Pat Doe",
  "hearing": "2026-12-31",
  "cases": [{"number": "A", "sentence": {"term": {"days": 30}}}],
  "custody": [{"jail": "County", "from": "1926-01-01", "to": "1926-01-02", "held_on": ["A"]}]
}
