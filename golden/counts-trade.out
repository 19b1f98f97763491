CREDIT FOR DAYS SERVED
Defendant:  Pat Doe
Hearing:    2026-06-01
In custody: 32 days (20 credited, 12 not credited)
Final date: 2026-06-20

FOR THE JUDGE
Spare days that an order could carry over: 2026-05-21 to 2026-05-31 (11 days).

SENTENCES
Case  Sentence  Days  Credit  Left  Begins       Ends
7a    10 days     10      10     0  time served  2026-06-01
7b    10 days     10      10     0  time served  2026-06-01
CR-9  30 days     30      10    20  2026-06-01   2026-06-20
Counts of CR-7: 7a, 7b.

DAYS IN CUSTODY
From        To          Days  Held on  Outcome
2026-05-01  2026-05-10    10  7a       not credited: other days cover the whole term
                              7b       not credited: other days cover the whole term
                              CR-9     credited
2026-05-11  2026-05-20    10  7a       credited
                              7b       credited
2026-05-21  2026-05-31    11  7a       not credited: other days cover the whole term
                              7b       not credited: other days cover the whole term
2026-06-01  2026-06-01     1  7a       not credited: sentences begin on the hearing date
                              7b       not credited: sentences begin on the hearing date

EXPLAINED GAPS
None.

EXCLUDED DATES
None.

LOCAL RULES
Any part of a date in custody counts as a day. A transfer date is one day.
A day is credited to one case only, even if sentences are concurrent.
Cases are credited in order, from the first to the last.
Sentences begin on the hearing date, so it earns no credit.
