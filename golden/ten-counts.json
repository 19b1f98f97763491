{
  "defendant": "Pat Doe",
  "hearing": "2026-06-01",
  "cases": [
    {"number": "7a", "count_of": "CR-7", "sentence": {"term": {"days": 60}}},
    {"number": "7b", "count_of": "CR-7", "sentence": {"term": {"days": 60}}},
    {"number": "7c", "count_of": "CR-7", "sentence": {"term": {"days": 60}}},
    {"number": "7d", "count_of": "CR-7", "sentence": {"term": {"days": 60}}},
    {"number": "7e", "count_of": "CR-7", "sentence": {"term": {"days": 60}}},
    {"number": "9a", "count_of": "CR-9", "sentence": {"term": {"days": 90}}},
    {"number": "9b", "count_of": "CR-9", "sentence": {"term": {"days": 90}}},
    {"number": "9c", "count_of": "CR-9", "sentence": {"term": {"days": 90}}},
    {"number": "9d", "count_of": "CR-9", "sentence": {"term": {"days": 90}}},
    {"number": "9e", "count_of": "CR-9", "sentence": {"term": {"days": 90}}}
  ],
  "custody": [
    {"jail": "County", "from": "2026-03-01", "held_on": ["7a", "7b", "7c", "7d", "7e", "9a", "9b", "9c", "9d", "9e"]}
  ],
  "rules": {"shared_credit": "one_case"}
}
