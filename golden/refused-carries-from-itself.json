{
  "defendant": "Pat Doe",
  "hearing": "2026-06-01",
  "cases": [{"number": "A", "sentence": {"term": {"days": 30}, "carry_from": ["A"]}}],
  "custody": [{"jail": "County", "from": "2026-05-01", "held_on": ["A"]}]
}
