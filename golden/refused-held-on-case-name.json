{
  "defendant": "Pat Doe",
  "hearing": "2026-06-01",
  "rules": {"shared_credit": "one_case"},
  "cases": [
    {"number": "7a", "count_of": "CR-7", "sentence": {"term": {"days": 30}}},
    {"number": "7b", "count_of": "CR-7", "sentence": {"term": {"days": 30}}}
  ],
  "custody": [{"jail": "County", "from": "2026-05-01", "held_on": ["CR-7"]}]
}
