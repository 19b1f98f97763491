{"cases":[{"number":"A","term_days":10,"credit":3,"slot":{"wait":0,"days":7},"begins":"2026-05-04","ends":"2026-05-10"}],"days":[{"date":"2026-05-01","outcomes":["credited"]},{"date":"2026-05-02","outcomes":["credited"]},{"date":"2026-05-03","outcomes":["credited"]},{"date":"2026-05-04","outcomes":[{"not_credited":{"barred":"hearing_day"}}]}],"unexplained_gaps":[],"overlaps":[],"unused_days":[],"may_miss_credit":false,"held_before_offense":[],"counts_on_no_stay":[]}
