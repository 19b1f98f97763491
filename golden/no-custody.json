{
  "defendant": "Pat Doe",
  "hearing": "2026-06-01",
  "cases": [
    {"number": "A", "sentence": {"term": {"days": 30}}},
    {"number": "X"},
    {"number": "B", "sentence": {"term": {"days": 10}, "consecutive_to": ["A"], "carry_from": ["X"]}}
  ],
  "custody": []
}
