{
  "defendant": "Pat Doe",
  "hearing": "2026-06-01",
  "rules": {"shared_credit": "one_case"},
  "cases": [
    {"number": "7a", "count_of": "CR-7", "sentence": {"term": {"days": 2}}},
    {"number": "7b", "count_of": "CR-7", "sentence": {"term": {"days": 1}}},
    {"number": "9a", "count_of": "CR-9", "sentence": {"term": {"days": 5}}},
    {"number": "9b", "count_of": "CR-9", "sentence": {"term": {"days": 4}}}
  ],
  "custody": [{"jail": "County", "from": "2026-05-29", "held_on": ["7a", "7b", "9a", "9b"]}]
}
