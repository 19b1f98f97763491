{
  "defendant": "Pat Doe",
  "hearing": "2026-05-05",
  "cases": [{"number": "A", "sentence": {"term": {"days": 10}}}],
  "custody": [{"jail": "County", "from": "2026-05-01 22:00", "held_on": ["A"]}],
  "rules": {"partial_days": {"minimum_hours": 8}},
  "explained_gaps": [{"from": "2026-04-20", "to": "2026-05-30", "reason": "on bond"}],
  "excluded": [{"from": "2026-05-03", "to": "2026-05-03", "reason": "older sentence"}]
}
