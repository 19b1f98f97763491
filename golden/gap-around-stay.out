{"cases":[{"number":"A","term_days":10,"credit":2,"slot":{"wait":0,"days":8},"begins":"2026-05-05","ends":"2026-05-12"}],"days":[{"date":"2026-05-01","outcomes":[{"not_credited":{"barred":"partial_day"}}]},{"date":"2026-05-02","outcomes":["credited"]},{"date":"2026-05-03","outcomes":[{"not_credited":{"barred":{"excluded":"older sentence"}}}]},{"date":"2026-05-04","outcomes":["credited"]},{"date":"2026-05-05","outcomes":[{"not_credited":{"barred":"hearing_day"}}]}],"unexplained_gaps":[],"overlaps":[{"from":"2026-05-01","to":"2026-05-05"}],"unused_days":[],"may_miss_credit":false,"held_before_offense":[],"counts_on_no_stay":[]}
