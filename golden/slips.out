{"cases":[{"number":"7a","term_days":10,"credit":3,"slot":{"wait":0,"days":7},"begins":"2026-06-01","ends":"2026-06-07"},{"number":"7b","term_days":10,"credit":0,"slot":{"wait":0,"days":10},"begins":"2026-06-01","ends":"2026-06-10"},{"number":"B","term_days":10,"credit":1,"slot":{"wait":0,"days":9},"begins":"2026-06-01","ends":"2026-06-09"},{"number":"C","term_days":10,"credit":2,"slot":{"wait":0,"days":8},"begins":"2026-06-01","ends":"2026-06-08"}],"days":[{"date":"2026-05-27","outcomes":[{"not_credited":{"barred":{"excluded":"older sentence"}}},"not_held",{"not_credited":{"barred":{"excluded":"older sentence"}}},"not_held"]},{"date":"2026-05-28","outcomes":["credited","not_held","credited","not_held"]},{"date":"2026-05-29","outcomes":["not_held","not_held","not_held","not_held"]},{"date":"2026-05-30","outcomes":["credited","not_held","not_held","credited"]},{"date":"2026-05-31","outcomes":["credited","not_held","not_held","credited"]},{"date":"2026-06-01","outcomes":[{"not_credited":{"barred":"hearing_day"}},"not_held","not_held",{"not_credited":{"barred":"hearing_day"}}]}],"unexplained_gaps":[{"from":"2026-05-29","to":"2026-05-29"}],"overlaps":[],"unused_days":[],"may_miss_credit":false,"held_before_offense":[{"case":0,"from":"2026-05-27","to":"2026-05-28"},{"case":0,"from":"2026-05-30","to":"2026-05-30"},{"case":2,"from":"2026-05-27","to":"2026-05-27"}],"counts_on_no_stay":[1]}
