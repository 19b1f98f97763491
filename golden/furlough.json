{
  "defendant": "Pat Doe",
  "hearing": "2026-05-04",
  "cases": [{"number": "A", "sentence": {"term": {"days": 10}}}],
  "custody": [
    {"jail": "County", "from": "2026-05-01", "to": "2026-05-02 08:00", "held_on": ["A"]},
    {"jail": "County", "from": "2026-05-02 20:00", "held_on": ["A"]}
  ],
  "explained_gaps": [{"from": "2026-05-02", "to": "2026-05-02", "reason": "furlough"}]
}
