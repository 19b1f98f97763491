{
  "defendant": "Pat Doe",
  "hearing": "2025-03-02",
  "rules": {"shared_credit": "one_case"},
  "cases": [
    {"number": "A", "sentence": {"term": {"days": 10}}},
    {"number": "B", "sentence": {"term": {"days": 40}}},
    {"number": "7a", "count_of": "CR-7", "sentence": {"term": {"days": 10}}},
    {"number": "7b", "count_of": "CR-7", "sentence": {"term": {"days": 10}}}
  ],
  "custody": [
    {"jail": "County", "from": "2025-01-01", "to": "2025-01-10", "held_on": ["A", "7a", "7b"]},
    {"jail": "County", "from": "2025-01-11", "to": "2025-02-09", "held_on": ["B", "7a"]},
    {"jail": "County", "from": "2025-02-10", "to": "2025-02-19", "held_on": ["A", "B", "7b"]},
    {"jail": "County", "from": "2025-02-20", "to": "2025-03-01", "held_on": ["A", "B", "7b"]}
  ]
}
