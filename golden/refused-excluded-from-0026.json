{
  "defendant": "Pat Doe",
  "hearing": "2026-06-01",
  "cases": [{"number": "A", "sentence": {"term": {"days": 180}}}],
  "custody": [{"jail": "County", "from": "2026-02-01", "held_on": ["A"]}],
  "excluded": [{"from": "0026-05-01", "to": "2026-05-10", "reason": "older sentence"}]
}
