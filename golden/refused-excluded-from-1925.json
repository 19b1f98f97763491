{
  "defendant": "Pat Doe",
  "hearing": "2026-06-01",
  "cases": [{"number": "A", "sentence": {"term": {"days": 180}}}],
  "custody": [{"jail": "County", "from": "2026-02-01", "held_on": ["A"]}],
  "excluded": [
    {"from": "1926-01-01", "to": "1926-01-31", "reason": "older sentence"},
    {"from": "1925-12-31", "to": "2026-05-10", "reason": "older sentence"}
  ]
}
