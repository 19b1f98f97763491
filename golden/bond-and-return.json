{
  "defendant": "Pat Doe",
  "hearing": "2026-06-01",
  "cases": [{"number": "A", "sentence": {"term": {"days": 90}}}],
  "custody": [
    {"jail": "County", "from": "2026-02-02", "to": "2026-02-23", "held_on": ["A"]},
    {"jail": "County", "from": "2026-05-20", "held_on": ["A"]}
  ],
  "explained_gaps": [{"from": "2026-02-23", "to": "2026-05-20", "reason": "on bond"}],
  "excluded": [{"from": "2026-05-25", "to": "2026-05-26", "reason": "older sentence"}]
}
