{
  "defendant": "Pat Doe",
  "hearing": "2026-07-30",
  "cases": [
    {"number": "A", "sentence": {"term": {"days": 30}}},
    {"number": "B", "sentence": {"term": {"days": 30}}},
    {"number": "C", "sentence": {"term": {"days": 60}, "consecutive_to": ["A", "B"]}},
    {"number": "D", "sentence": {"term": {"days": 60}, "consecutive_to": ["C"]}},
    {"number": "E", "sentence": {"term": {"days": 60}, "consecutive_to": ["D"]}}
  ],
  "custody": [
    {"jail": "County", "from": "2026-01-01", "to": "2026-01-30", "held_on": ["B", "E"]},
    {"jail": "County", "from": "2026-01-31", "to": "2026-03-01", "held_on": ["A", "C", "D"]},
    {"jail": "County", "from": "2026-03-02", "to": "2026-03-31", "held_on": ["A", "C", "E"]},
    {"jail": "County", "from": "2026-04-01", "to": "2026-04-30", "held_on": ["B", "D"]},
    {"jail": "County", "from": "2026-05-01", "to": "2026-05-30", "held_on": ["A", "B", "E"]},
    {"jail": "County", "from": "2026-05-31", "to": "2026-06-29", "held_on": ["C"]},
    {"jail": "County", "from": "2026-06-30", "to": "2026-07-29", "held_on": ["A", "D"]}
  ]
}
