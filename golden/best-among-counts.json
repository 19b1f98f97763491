{
  "defendant": "Pat Doe",
  "hearing": "2026-05-31",
  "rules": {"shared_credit": "one_case"},
  "cases": [
    {"number": "7a", "count_of": "CR-7", "sentence": {"term": {"days": 60}}},
    {"number": "B", "sentence": {"term": {"days": 30}}},
    {"number": "9a", "count_of": "CR-9", "sentence": {"term": {"days": 30}}},
    {"number": "9b", "count_of": "CR-9", "sentence": {"term": {"days": 30}}},
    {"number": "7b", "count_of": "CR-7", "sentence": {"term": {"days": 60}}},
    {"number": "C", "sentence": {"term": {"days": 30}}}
  ],
  "custody": [
    {"jail": "County", "from": "2026-01-01", "to": "2026-01-30", "held_on": ["B", "9a", "9b"]},
    {"jail": "County", "from": "2026-01-31", "to": "2026-03-01", "held_on": ["7a", "B", "9b"]},
    {"jail": "County", "from": "2026-03-02", "to": "2026-03-31", "held_on": ["7a", "B", "9a", "7b"]},
    {"jail": "County", "from": "2026-04-01", "to": "2026-04-30", "held_on": ["B", "9a", "7b", "C"]},
    {"jail": "County", "from": "2026-05-01", "to": "2026-05-30", "held_on": ["7a", "9a", "9b", "7b", "C"]}
  ]
}
