{
  "defendant": "Pat Doe",
  "hearing": "2026-05-31",
  "rules": {"shared_credit": "one_case"},
  "cases": [
    {"number": "7a", "count_of": "CR-7", "sentence": {"term": {"days": 60}, "carry_from": ["X2", "X3", "X5"]}},
    {"number": "B", "sentence": {"term": {"days": 30}, "carry_from": ["X1", "X2", "X3", "X4"]}},
    {"number": "9a", "count_of": "CR-9", "sentence": {"term": {"days": 30}, "carry_from": ["X1", "X3", "X4", "X5"]}},
    {"number": "9b", "count_of": "CR-9", "sentence": {"term": {"days": 30}, "carry_from": ["X1", "X2", "X5"]}},
    {"number": "7b", "count_of": "CR-7", "sentence": {"term": {"days": 60}, "carry_from": ["X3", "X4", "X5"]}},
    {"number": "C", "sentence": {"term": {"days": 30}, "carry_from": ["X4", "X5"]}},
    {"number": "X1"},
    {"number": "X2"},
    {"number": "X3"},
    {"number": "X4"},
    {"number": "X5"}
  ],
  "custody": [
    {"jail": "County", "from": "2026-01-01", "to": "2026-01-30", "held_on": ["X1"]},
    {"jail": "County", "from": "2026-01-31", "to": "2026-03-01", "held_on": ["X2"]},
    {"jail": "County", "from": "2026-03-02", "to": "2026-03-31", "held_on": ["X3"]},
    {"jail": "County", "from": "2026-04-01", "to": "2026-04-30", "held_on": ["X4"]},
    {"jail": "County", "from": "2026-05-01", "to": "2026-05-30", "held_on": ["X5"]}
  ]
}
