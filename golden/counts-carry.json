{
  "defendant": "Pat Doe",
  "hearing": "2026-06-01",
  "rules": {"shared_credit": "one_case"},
  "cases": [
    {"number": "TR-2"},
    {"number": "7a", "count_of": "CR-7", "sentence": {"term": {"days": 60}, "carry_from": ["TR-2"]}},
    {"number": "7b", "count_of": "CR-7", "sentence": {"term": {"days": 60}, "carry_from": ["TR-2"]}},
    {"number": "7c", "count_of": "CR-7", "sentence": {"term": {"days": 30}}},
    {"number": "CR-9", "sentence": {"term": {"days": 15}, "carry_from": ["TR-2"]}}
  ],
  "custody": [
    {"jail": "County", "from": "2026-05-01", "to": "2026-05-20", "held_on": ["TR-2"]},
    {"jail": "County", "from": "2026-05-21", "held_on": ["7a", "7c"]}
  ]
}
