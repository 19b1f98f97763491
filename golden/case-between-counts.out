CREDIT FOR DAYS SERVED
Defendant:  Pat Doe
Hearing:    2026-06-01
In custody: 32 days (31 credited, 1 not credited)
Final date: 2026-06-07

FOR THE JUDGE
None.

SENTENCES
Case  Sentence  Days  Credit  Left  Begins       Ends
7a    10 days     10      10     0  time served  2026-06-01
CR-9  18 days     18      18     0  time served  2026-06-01
7b    20 days     20      13     7  2026-06-01   2026-06-07
Counts of CR-7: 7a, 7b.

DAYS IN CUSTODY
From        To          Days  Held on  Outcome
2026-05-01  2026-05-10    10  7a       credited
                              CR-9     not credited: other days cover the whole term
                              7b       credited
2026-05-11  2026-05-28    18  7a       not credited: other days cover the whole term
                              CR-9     credited
                              7b       not credited: already counted toward CR-9
2026-05-29  2026-05-31     3  7a       not credited: other days cover the whole term
                              CR-9     not credited: other days cover the whole term
                              7b       credited
2026-06-01  2026-06-01     1  7a       not credited: sentences begin on the hearing date
                              CR-9     not credited: sentences begin on the hearing date
                              7b       not credited: sentences begin on the hearing date

EXPLAINED GAPS
None.

EXCLUDED DATES
None.

LOCAL RULES
Any part of a date in custody counts as a day. A transfer date is one day.
A day is credited to one case only, even if sentences are concurrent.
Cases are credited in order, from the first to the last.
Sentences begin on the hearing date, so it earns no credit.
