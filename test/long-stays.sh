#!/bin/sh
# A small docket has to get the best totals within seconds, however long its terms and stays.
set -e

# Each argument is the cases that a stay is held on. Each stay is twelve years, or 4,383 days.
stays() {
  year=1928 comma=""
  for held_on in "$@"; do
    printf '%s{"jail": "County", "from": "%d-01-01", "to": "%d-12-31", "held_on": ["%s"]}' \
      "$comma" "$year" "$((year + 11))" "$(echo "$held_on" | sed 's/ /", "/g')"
    year=$((year + 12)) comma=","
  done
}

timeout 20 "$PROGRAM" - > out <<END
{"defendant": "Pat Doe", "hearing": "2024-01-01", "cases": [
  {"number": "A", "sentence": {"term": {"days": 8766}}},
  {"number": "B", "sentence": {"term": {"days": 8766}}},
  {"number": "C", "sentence": {"term": {"days": 4383}, "consecutive_to": ["A", "B"]}},
  {"number": "D", "sentence": {"term": {"days": 4383}, "consecutive_to": ["C"]}},
  {"number": "E", "sentence": {"term": {"days": 4383}, "consecutive_to": ["D"]}},
  {"number": "F", "sentence": {"term": {"days": 4383}, "consecutive_to": ["E"]}},
  {"number": "G", "sentence": {"term": {"days": 8766}, "consecutive_to": ["F"]}},
  {"number": "H", "sentence": {"term": {"days": 8766}, "consecutive_to": ["F"]}}],
 "custody": [$(stays "A D E G H" "A C D E F" "B C E G H" "A B E F" "A B C D E" "A B F G" "B C D E" "A B C D E F")]}
END
[ "$(grep -c 'time served' out)" -eq 8 ]

# Drawn dockets of that size. The odd ones have chains that branch, and the even ones have counts.
for seed in $(seq 1 24); do
  awk -v seed="$seed" '
  function below(n) { drawn = drawn * 75 % 65537; return int(drawn * n / 65537) }
  BEGIN {
    drawn = seed * 2687
    printf "{\"defendant\": \"Pat Doe\", \"hearing\": \"2024-01-01\", \"rules\": {\"shared_credit\":"
    printf "\"%s\"}, \"cases\": [{\"number\": \"X\"}", seed % 2 ? "each_concurrent" : "one_case"
    for (n = 0; n < 8; n++) {
      follows = ""
      for (above = 0; above < n; above++) {
        if (seed % 2 && below(5) < 2) follows = follows (follows == "" ? "" : ",") "\"" above "\""
      }

      printf ",{\"number\": \"%d\", \"count_of\": \"CR-%d\", \"sentence\": ", n, below(4)
      printf "{\"term\": {\"years\": %d}, \"consecutive_to\": [%s]}}", 12 + 12 * below(2), follows
    }

    printf "], \"custody\": ["
    for (year = 1928; year < 2024; year += 12) {
      printf "%s{\"jail\": \"County\", ", year == 1928 ? "" : ","
      printf "\"from\": \"%d-01-01\", \"to\": \"%d-12-31\", \"held_on\": [\"X\"", year, year + 11
      for (n = 0; n < 8; n++) if (below(5) < 3) printf ",\"%d\"", n
      printf "]}"
    }

    print "]}"
  }' > drawn.json
  echo "seed $seed"
  timeout 20 "$PROGRAM" --json drawn.json > out
  grep -qF '"may_miss_credit":false' out
done
