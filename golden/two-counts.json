{
  "defendant": "Pat Doe",
  "hearing": "2026-06-01",
  "rules": {"shared_credit": "one_case"},
  "cases": [
    {"number": "7a", "count_of": "CR-7", "sentence": {"term": {"days": 120}}},
    {"number": "7b", "count_of": "CR-7", "sentence": {"term": {"days": 120}}}
  ],
  "custody": [{"jail": "County", "from": "2026-03-01", "held_on": ["7a", "7b"]}]
}
