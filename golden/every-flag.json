{
  "defendant": "Pat Doe",
  "hearing": "2026-06-01",
  "cases": [
    {"number": "A", "sentence": {"term": {"days": 30}}},
    {"number": "B", "sentence": {"term": {"days": 90}}}
  ],
  "custody": [
    {"jail": "City", "from": "2026-05-01", "to": "2026-05-05", "held_on": ["A", "B"]},
    {"jail": "County", "from": "2026-05-05", "to": "2026-05-12", "held_on": ["A", "B"]},
    {"jail": "County", "from": "2026-05-18", "to": "2026-05-18", "held_on": ["A", "B"]}
  ],
  "rules": {"shared_credit": "one_case"},
  "explained_gaps": [
    {"from": "2026-05-09", "to": "2026-05-20", "reason": "on bond"},
    {"from": "2026-05-05", "to": "2026-05-10", "reason": "in treatment"}
  ]
}
