{
  "defendant": "Pat Doe",
  "hearing": "2026-03-01",
  "cases": [{"number": "A", "sentence": {"term": {"months": 6}}}],
  "custody": [{"jail": "County", "from": "0026-02-01", "held_on": ["A"]}]
}
