{
  "defendant": "Alex Rivera",
  "hearing": "2026-06-01",
  "rules": {"partial_days": "any_part", "shared_credit": "each_concurrent"},
  "cases": [
    {"number": "CR-101", "sentence": {"term": {"days": 30}}},
    {"number": "CR-102", "sentence": {"term": {"months": 6}, "consecutive_to": ["CR-101"]}},
    {"number": "CR-103", "sentence": {"term": {"days": 90}}},
    {"number": "TR-7"}
  ],
  "custody": [
    {"jail": "City", "from": "2026-02-02", "to": "2026-02-05", "held_on": ["CR-101"]},
    {"jail": "County", "from": "2026-02-05", "to": "2026-03-15", "held_on": ["CR-101", "CR-102"]},
    {"jail": "County", "from": "2026-04-20", "to": "2026-04-22", "held_on": ["TR-7"]},
    {"jail": "County", "from": "2026-05-04", "held_on": ["CR-102", "CR-103"]}
  ],
  "explained_gaps": [{"from": "2026-03-16", "to": "2026-04-19", "reason": "released on bond"}]
}
