{
  "defendant": "Pat Doe",
  "hearing": "2026-06-01",
  "cases": [
    {"number": "A"},
    {"number": "B", "offense_date": "2026-02-01", "sentence": {"term": {"months": 6}, "carry_from": ["A"]}},
    {"number": "C", "offense_date": "2026-03-30", "sentence": {"term": {"days": 90}}},
    {"number": "TR-7"}
  ],
  "custody": [
    {"jail": "County", "from": "2026-01-05", "to": "2026-03-31", "held_on": ["A"]},
    {"jail": "City", "from": "2026-04-01", "to": "2026-04-03", "held_on": ["TR-7"]},
    {"jail": "County", "from": "2026-04-03", "held_on": ["B", "C"]}
  ],
  "rules": {"partial_days": "overnight"},
  "excluded": [{"from": "2026-03-01", "to": "2026-03-10", "reason": "older sentence"}]
}
