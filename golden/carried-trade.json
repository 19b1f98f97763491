{
  "defendant": "Pat Doe",
  "hearing": "2026-05-21",
  "cases": [
    {"number": "X"},
    {"number": "Y"},
    {"number": "A", "sentence": {"term": {"days": 10}, "carry_from": ["X", "Y"]}},
    {"number": "B", "sentence": {"term": {"days": 60}, "carry_from": ["X"]}}
  ],
  "custody": [
    {"jail": "County", "from": "2026-05-01", "to": "2026-05-14", "held_on": ["X"]},
    {"jail": "County", "from": "2026-05-15", "held_on": ["Y"]}
  ],
  "rules": {"shared_credit": "one_case"}
}
