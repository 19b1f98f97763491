{
  "defendant": "Pat Doe",
  "hearing": "2026-06-01",
  "cases": [
    {"number": "7a", "count_of": "CR-7", "offense_date": "2026-05-31", "sentence": {"term": {"days": 10}}},
    {"number": "7b", "count_of": "CR-7", "offense_date": "2026-05-31", "sentence": {"term": {"days": 10}}},
    {"number": "B", "offense_date": "2026-05-28", "sentence": {"term": {"days": 10}}},
    {"number": "C", "offense_date": "2026-05-30", "sentence": {"term": {"days": 10}}}
  ],
  "custody": [
    {"jail": "County", "from": "2026-05-27", "to": "2026-05-28", "held_on": ["7a", "B"]},
    {"jail": "County", "from": "2026-05-30", "held_on": ["7a", "C"]}
  ],
  "excluded": [
    {"from": "1926-01-01", "to": "2026-05-27", "reason": "older sentence"}
  ]
}
