{
  "defendant": "Pat Doe",
  "hearing": "2026-06-01",
  "rules": {"shared_credit": "one_case"},
  "cases": [
    {"number": "7a", "count_of": "CR-7", "sentence": {"term": {"days": 10}}},
    {"number": "CR-9", "sentence": {"term": {"days": 18}}},
    {"number": "7b", "count_of": "CR-7", "sentence": {"term": {"days": 20}}}
  ],
  "custody": [{"jail": "County", "from": "2026-05-01", "held_on": ["7a", "CR-9", "7b"]}]
}
