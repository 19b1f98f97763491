{
  "defendant": "Pat Doe",
  "hearing": "2026-06-01",
  "cases": [
    {"number": "A", "offense_date": "2026-06-01", "sentence": {"term": {"days": 30}}},
    {"number": "B", "offense_date": "2026-06-02"}
  ],
  "custody": [{"jail": "County", "from": "2026-05-01", "held_on": ["A"]}]
}
