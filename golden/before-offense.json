{
  "defendant": "Pat Doe",
  "hearing": "2025-01-31",
  "cases": [
    {"number": "A", "offense_date": "2024-12-31", "sentence": {"term": {"days": 365}}}
  ],
  "custody": [
    {"jail": "County", "from": "2024-01-01", "held_on": ["A"]}
  ]
}
