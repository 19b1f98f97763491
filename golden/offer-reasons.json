{
  "defendant": "Pat Doe",
  "hearing": "2026-05-07",
  "cases": [
    {"number": "A"},
    {"number": "B", "offense_date": "2026-05-02", "sentence": {"term": {"days": 1}, "carry_from": ["A"]}},
    {"number": "C", "sentence": {"term": {"days": 9}, "consecutive_to": ["B"], "carry_from": ["A"]}},
    {"number": "D"}
  ],
  "custody": [
    {"jail": "County", "from": "2026-05-01", "to": "2026-05-03", "held_on": ["A"]},
    {"jail": "County", "from": "2026-05-04", "to": "2026-05-05", "held_on": ["D"]},
    {"jail": "County", "from": "2026-05-06", "held_on": ["C"]}
  ]
}
