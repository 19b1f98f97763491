#!/bin/sh
# Runs the built program on dockets that are too tangled for it to make sure of the best totals.
set -e
line='Trading days between cases might give more credit.'

# Forty sentences of 1,200 days, and 1,008 stays of a day that are each held on about half of them.
# There's also a stay of ten years on a dismissed case. The arguments are how many cases the
# sentences are counts of, and what each carries from.
docket() {
  awk -v names="$1" -v carry_from="$2" 'BEGIN {
    printf "{\"defendant\": \"Pat Doe\", \"hearing\": \"2026-01-01\","
    printf "\"rules\": {\"shared_credit\": \"one_case\"}, \"cases\": [{\"number\": \"X\"}"
    for (n = 0; n < 40; n++) {
      printf ",{\"number\": \"%d\", \"count_of\": \"CR-%d\", ", n, n % names
      printf "\"sentence\": {\"term\": {\"days\": 1200}, \"carry_from\": [%s]}}", carry_from
    }

    printf "], \"custody\": [{\"jail\": \"County\", \"from\": \"2016-01-01\", \"held_on\": [\"X\"]}"
    drawn = 1
    for (day = 0; day < 1008; day++) {
      date = sprintf("%d-%02d-%02d", 2010 + int(day / 336), 1 + int(day / 28) % 12, 1 + day % 28)
      printf ",{\"jail\": \"County\", \"from\": \"%s\", \"to\": \"%s\", \"held_on\": [\"0\"", date, date
      for (n = 1; n < 40; n++) {
        drawn = drawn * 75 % 65537
        if (drawn > 32768) printf ",\"%d\"", n
      }

      printf "]}"
    }

    print "]}"
  }'
}

docket 2 '' | "$PROGRAM" - > out
grep -Fx "$line" out
docket 2 '' | "$PROGRAM" --json - | grep -qF '"may_miss_credit":true'

# There's no such line once carried days cover every term.
docket 2 '"X"' | "$PROGRAM" - > out
[ "$(grep -c 'time served' out)" -eq 40 ]
[ "$(grep -cFx "$line" out)" -eq 0 ]

# Nor is there if no two sentences are counts of one case.
docket 40 '' | "$PROGRAM" - > out
[ "$(grep -c 'time served' out)" -eq 0 ]
[ "$(grep -cFx "$line" out)" -eq 0 ]
