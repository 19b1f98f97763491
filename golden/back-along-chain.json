{
  "defendant": "Pat Doe",
  "hearing": "2026-05-31",
  "cases": [
    {"number": "A", "offense_date": "2026-05-16", "sentence": {"term": {"days": 20}}},
    {"number": "B", "sentence": {"term": {"days": 10}, "consecutive_to": ["A"]}},
    {"number": "C", "sentence": {"term": {"days": 5}, "consecutive_to": ["B"]}},
    {"number": "D", "sentence": {"term": {"days": 12}}}
  ],
  "custody": [
    {"jail": "County", "from": "2026-05-01", "to": "2026-05-25", "held_on": ["C"]},
    {"jail": "County", "from": "2026-05-26", "held_on": ["D"]}
  ],
  "rules": {"spare_days": "along_chain", "credit_order": "last_to_first", "credit_hearing_day": true}
}
