{"cases":[{"number":"A","term_days":0,"credit":0,"slot":{"wait":0,"days":0}},{"number":"B","term_days":1,"credit":1,"slot":{"wait":0,"days":0},"ends":"2026-05-07"},{"number":"C","term_days":9,"credit":3,"slot":{"wait":0,"days":6},"begins":"2026-05-07","ends":"2026-05-12"},{"number":"D","term_days":0,"credit":0,"slot":{"wait":0,"days":0}}],"days":[{"date":"2026-05-01","outcomes":[{"not_credited":"no_sentence"},{"not_carried":{"from":0,"reason":"before_offense"}},{"carried_from":0},"not_held"]},{"date":"2026-05-02","outcomes":[{"not_credited":"no_sentence"},{"carried_from":0},{"not_carried":{"from":0,"reason":{"credited_to":1}}},"not_held"]},{"date":"2026-05-03","outcomes":[{"not_credited":"no_sentence"},{"not_carried":{"from":0,"reason":"term_covered"}},{"carried_from":0},"not_held"]},{"date":"2026-05-04","outcomes":["not_held","not_held","not_held",{"not_credited":"no_sentence"}]},{"date":"2026-05-05","outcomes":["not_held","not_held","not_held",{"not_credited":"no_sentence"}]},{"date":"2026-05-06","outcomes":["not_held","not_held","credited","not_held"]},{"date":"2026-05-07","outcomes":["not_held","not_held",{"not_credited":{"barred":"hearing_day"}},"not_held"]}],"unexplained_gaps":[],"overlaps":[],"unused_days":[{"from":"2026-05-04","to":"2026-05-05"}],"may_miss_credit":false,"held_before_offense":[],"counts_on_no_stay":[]}
