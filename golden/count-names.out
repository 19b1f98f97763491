CREDIT FOR DAYS SERVED
Defendant:  Pat Doe
Hearing:    2026-06-01
In custody: 32 days (31 credited, 1 not credited)
Final date: 2026-06-29

FOR THE JUDGE
Crediting the cases in the opposite order would end custody sooner, on 2026-06-20.

SENTENCES
Case  Sentence  Days  Credit  Left  Begins       Ends
7c    40 days     40      11    29  2026-06-01   2026-06-29
CR-7  20 days     20      20     0  time served  2026-06-01
7b    20 days     20      20     0  time served  2026-06-01
7d    none
Counts of cr-7: 7c.
Counts of CR-7: CR-7, 7b, 7d.

DAYS IN CUSTODY
From        To          Days  Held on  Outcome
2026-05-01  2026-05-20    20  7c       not credited: already counted toward 7b
                              CR-7     credited
                              7b       credited
                              7d       not credited: no sentence in this case
2026-05-21  2026-05-31    11  7c       credited
                              CR-7     not credited: other days cover the whole term
                              7b       not credited: other days cover the whole term
                              7d       not credited: no sentence in this case
2026-06-01  2026-06-01     1  7c       not credited: sentences begin on the hearing date
                              CR-7     not credited: sentences begin on the hearing date
                              7b       not credited: sentences begin on the hearing date
                              7d       not credited: no sentence in this case

EXPLAINED GAPS
None.

EXCLUDED DATES
None.

LOCAL RULES
Any part of a date in custody counts as a day. A transfer date is one day.
A day is credited to one case only, even if sentences are concurrent.
Cases are credited in order, from the last to the first.
Sentences begin on the hearing date, so it earns no credit.
