{
  "defendant": "Pat Doe",
  "hearing": "2026-06-01",
  "rules": {"shared_credit": "one_case", "credit_order": "last_to_first"},
  "cases": [
    {"number": "7c", "count_of": "cr-7", "sentence": {"term": {"days": 40}}},
    {"number": "CR-7", "sentence": {"term": {"days": 20}}},
    {"number": "7b", "count_of": "CR-7", "sentence": {"term": {"days": 20}}},
    {"number": "7d", "count_of": "CR-7"}
  ],
  "custody": [{"jail": "County", "from": "2026-05-01", "held_on": ["7c", "CR-7", "7b", "7d"]}]
}
