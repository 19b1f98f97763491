{
  "defendant": "Pat Doe",
  "hearing": "2026-05-21",
  "cases": [
    {"number": "A", "sentence": {"term": {"days": 30}, "carry_from": ["D"]}},
    {"number": "B", "sentence": {"term": {"days": 10}, "consecutive_to": ["A"]}},
    {"number": "C", "sentence": {"term": {"days": 25}, "carry_from": ["D"]}},
    {"number": "D"}
  ],
  "custody": [
    {"jail": "County", "from": "2026-05-01", "held_on": ["D"]},
    {"jail": "County", "from": "2026-05-01", "to": "2026-05-10", "held_on": ["B"]}
  ]
}
