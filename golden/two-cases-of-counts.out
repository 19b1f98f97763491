{"cases":[{"number":"7a","term_days":2,"credit":2,"slot":{"wait":0,"days":0},"ends":"2026-06-01"},{"number":"7b","term_days":1,"credit":1,"slot":{"wait":0,"days":0},"ends":"2026-06-01"},{"number":"9a","term_days":5,"credit":1,"slot":{"wait":0,"days":4},"begins":"2026-06-01","ends":"2026-06-04"},{"number":"9b","term_days":4,"credit":1,"slot":{"wait":0,"days":3},"begins":"2026-06-01","ends":"2026-06-03"}],"days":[{"date":"2026-05-29","outcomes":["credited","credited",{"not_credited":{"credited_to":0}},{"not_credited":{"credited_to":0}}]},{"date":"2026-05-30","outcomes":["credited",{"not_credited":"term_covered"},{"not_credited":{"credited_to":0}},{"not_credited":{"credited_to":0}}]},{"date":"2026-05-31","outcomes":[{"not_credited":"term_covered"},{"not_credited":"term_covered"},"credited","credited"]},{"date":"2026-06-01","outcomes":[{"not_credited":{"barred":"hearing_day"}},{"not_credited":{"barred":"hearing_day"}},{"not_credited":{"barred":"hearing_day"}},{"not_credited":{"barred":"hearing_day"}}]}],"unexplained_gaps":[],"overlaps":[],"unused_days":[],"may_miss_credit":false,"held_before_offense":[],"counts_on_no_stay":[],"sooner_in_opposite_order":"2026-06-02"}
