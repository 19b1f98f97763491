#!/bin/sh
# Runs the built program on dockets far larger than a hearing would have.
set -e

# Prints twenty stays from 2006. The first lasts twenty years, and each ends a year before the one
# above it, so twenty terms of 365 days are covered only if days are traded. The argument is what a
# stay is held on, with N for its number.
twenty_years() {
  comma=""
  for n in $(seq 1 20); do
    printf '%s{"jail": "County", "held_on": [%s], "from": "2006-01-01", "to": "%d-12-31"}' \
      "$comma" "$(echo "$1" | sed "s/N/$n/g")" "$((2026 - n))"
    comma=","
  done
}

# Twenty consecutive sentences, each with its own stay.
cases="" follows=""
for n in $(seq 1 20); do
  cases="$cases${cases:+,}{\"number\": \"CR-$n\","
  cases="$cases\"sentence\": {\"term\": {\"days\": 365}, \"consecutive_to\": [$follows]}}"
  follows="\"CR-$n\""
done

"$PROGRAM" - > out <<END
{"defendant": "Pat Doe", "hearing": "2026-01-01",
 "cases": [$cases], "custody": [$(twenty_years '"CR-N"')]}
END
grep -Fx 'In custody: 7,305 days (7,300 credited, 5 not credited)' out
grep -Fx 'Final date: 2026-01-01' out

# The same, but each stay is on a dismissed case, so it's carried days that are traded.
cases="" follows=""
for n in $(seq 1 20); do
  cases="$cases${cases:+,}{\"number\": \"X-$n\"}, {\"number\": \"CR-$n\", \"sentence\":"
  cases="$cases{\"term\": {\"days\": 365}, \"consecutive_to\": [$follows], \"carry_from\": [\"X-$n\"]}}"
  follows="\"CR-$n\""
done

"$PROGRAM" - > out <<END
{"defendant": "Pat Doe", "hearing": "2026-01-01",
 "cases": [$cases], "custody": [$(twenty_years '"X-N"')]}
END
grep -Fx 'In custody: 7,305 days (7,300 credited, 5 not credited)' out
grep -Fx 'Final date: 2026-01-01' out

# Twenty cases of two counts each, so each trade has to move both counts.
cases=""
for n in $(seq 1 20); do
  for count in a b; do
    cases="$cases${cases:+,}{\"number\": \"$n$count\", \"count_of\": \"CR-$n\","
    cases="$cases\"sentence\": {\"term\": {\"days\": 365}}}"
  done
done

"$PROGRAM" - > out <<END
{"defendant": "Pat Doe", "hearing": "2026-01-01", "rules": {"shared_credit": "one_case"},
 "cases": [$cases], "custody": [$(twenty_years '"Na", "Nb"')]}
END
grep -Fx 'In custody: 7,305 days (7,300 credited, 5 not credited)' out
[ "$(grep -c 'time served' out)" -eq 40 ]
grep -Fx 'Counts of CR-20: 20a, 20b.' out

# Forty sentences in a tree, each after the one with half its number, and too few days for them all.
# Trying every trade would never end, but the program still has to make sure of the best totals.
cases='{"number": "CR-1", "sentence": {"term": {"days": 90}}}' custody=""
for n in $(seq 2 40); do
  cases="$cases,{\"number\": \"CR-$n\","
  cases="$cases\"sentence\": {\"term\": {\"days\": 90}, \"consecutive_to\": [\"CR-$((n / 2))\"]}}"
done

for n in $(seq 1 40); do
  custody="$custody${custody:+,}{\"jail\": \"County\", \"held_on\": [\"CR-$n\"],"
  custody="$custody\"from\": \"2025-0$((n % 9 + 1))-01\"}"
done

"$PROGRAM" - > out <<END
{"defendant": "Pat Doe", "hearing": "2026-01-01", "cases": [$cases], "custody": [$custody]}
END
grep -Fx 'In custody: 366 days (365 credited, 1 not credited)' out
[ "$(grep -c '^Trading days' out)" -eq 0 ]

# A hundred years on the first of forty consecutive sentences, carried along the whole chain.
cases="" follows=""
for n in $(seq 1 40); do
  cases="$cases${cases:+,}{\"number\": \"CR-$n\","
  cases="$cases\"sentence\": {\"term\": {\"days\": 900}, \"consecutive_to\": [$follows]}}"
  follows="\"CR-$n\""
done

"$PROGRAM" - > out <<END
{"defendant": "Pat Doe", "hearing": "2026-01-01", "rules": {"spare_days": "along_chain"},
 "cases": [$cases], "custody": [{"jail": "County", "from": "1926-01-01", "held_on": ["CR-1"]}]}
END
grep -Fx 'In custody: 36,526 days (36,000 credited, 526 not credited)' out
grep -Fx 'Final date: 2026-01-01' out

# The longest stay that's accepted, during the longest gap that the calendar has room for.
cat > longest.json <<END
{"defendant": "Pat Doe", "hearing": "9999-12-30",
 "cases": [{"number": "A", "sentence": {"term": {"days": 1}}}],
 "custody": [{"jail": "County", "from": "9899-01-01", "held_on": ["A"]}],
 "explained_gaps": [{"from": "0000-01-01", "to": "9999-12-31", "reason": "on bond"}]}
END
"$PROGRAM" longest.json > out
grep -Fx 'In custody: 36,888 days (1 credited, 36,887 not credited)' out
grep -Fx 'Custody overlaps an explained gap: 9899-01-01 to 9999-12-30 (36,888 days).' out

# The longest stay that the calendar has room for is refused.
status=0
sed 's/9899-01-01/0000-01-01/' longest.json | "$PROGRAM" - > out 2> errors || status=$?
[ "$status" -eq 1 ]
[ ! -s out ]
grep -Fx 'credit: custody[0] begins more than 100 years before the hearing' errors
