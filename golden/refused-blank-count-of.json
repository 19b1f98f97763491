{
  "defendant": "Pat Doe",
  "hearing": "2026-06-01",
  "rules": {"shared_credit": "one_case"},
  "cases": [{"number": "7a", "count_of": " ", "sentence": {"term": {"days": 30}}}],
  "custody": [{"jail": "County", "from": "2026-05-01", "held_on": ["7a"]}]
}
