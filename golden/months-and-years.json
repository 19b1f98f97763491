{
  "defendant": "Pat Doe",
  "hearing": "2028-01-31",
  "cases": [
    {"number": "A", "sentence": {"term": {"months": 1}}},
    {"number": "B", "sentence": {"term": {"years": 1}, "consecutive_to": ["A"]}},
    {"number": "C", "sentence": {"term": {"years": 1, "months": 2, "days": 3}}}
  ],
  "custody": [{"jail": "County", "from": "2028-01-21", "held_on": ["A", "B", "C"]}]
}
