{
  "defendant": "Pat Doe",
  "hearing": "2026-06-01",
  "rules": {"shared_credit": "one_case"},
  "cases": [
    {"number": "CR-7", "sentence": {"term": {"days": 120}}},
    {"number": "7b", "count_of": "CR-7", "sentence": {"term": {"days": 120}}},
    {"number": "7c", "count_of": "CR-7"},
    {"number": "9a", "count_of": "CR-9", "sentence": {"term": {"days": 10}}},
    {"number": "9b", "count_of": "CR-9", "sentence": {"term": {"days": 10}}},
    {"number": "TR-2", "offense_date": "2026-02-27"}
  ],
  "custody": [
    {"jail": "County", "from": "2026-02-26", "to": "2026-02-28", "held_on": ["TR-2"]},
    {"jail": "County", "from": "2026-03-01", "to": "2026-05-31", "held_on": ["CR-7"]}
  ]
}
