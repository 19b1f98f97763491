{
  "defendant": "Pat Doe",
  "hearing": "2026-06-01",
  "cases": [
    {"number": "A", "sentence": {"term": {"days": 30}}},
    {"number": "B", "sentence": {"term": {"months": 6}, "consecutive_to": ["A"]}}
  ],
  "custody": [{"jail": "County", "from": "2026-01-05", "held_on": ["A"]}],
  "rules": {"spare_days": "along_chain"}
}
