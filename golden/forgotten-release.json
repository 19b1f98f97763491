{
  "defendant": "Pat Doe",
  "hearing": "2026-06-01",
  "cases": [{"number": "A", "sentence": {"term": {"days": 90}}}],
  "custody": [{"jail": "County", "from": "2026-02-02", "held_on": ["A"]}],
  "explained_gaps": [{"from": "2026-02-24", "to": "2026-05-31", "reason": "on bond"}]
}
