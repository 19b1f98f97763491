CREDIT FOR DAYS SERVED
Defendant:  Pat Doe
Hearing:    2026-05-31
In custody: 150 days (150 credited, 0 not credited)
Final date: 2026-05-31

FOR THE JUDGE
None.

SENTENCES
Case  Sentence  Days  Credit  Left  Begins       Ends
7a    60 days     60      60     0  time served  2026-05-31
B     30 days     30      30     0  time served  2026-05-31
9a    30 days     30      30     0  time served  2026-05-31
9b    30 days     30      30     0  time served  2026-05-31
7b    60 days     60      60     0  time served  2026-05-31
C     30 days     30      30     0  time served  2026-05-31
Counts of CR-7: 7a, 7b.
Counts of CR-9: 9a, 9b.

DAYS IN CUSTODY
From        To          Days  Held on  Outcome
2026-01-01  2026-01-30    30  B        not credited: other days cover the whole term
                              9a       credited
                              9b       credited
2026-01-31  2026-03-01    30  7a       not credited: other days cover the whole term
                              B        credited
                              9b       not credited: other days cover the whole term
2026-03-02  2026-03-31    30  7a       credited
                              B        not credited: other days cover the whole term
                              9a       not credited: other days cover the whole term
                              7b       credited
2026-04-01  2026-04-30    30  B        not credited: other days cover the whole term
                              9a       not credited: other days cover the whole term
                              7b       not credited: other days cover the whole term
                              C        credited
2026-05-01  2026-05-30    30  7a       credited
                              9a       not credited: other days cover the whole term
                              9b       not credited: other days cover the whole term
                              7b       credited
                              C        not credited: other days cover the whole term

EXPLAINED GAPS
None.

EXCLUDED DATES
None.

LOCAL RULES
Any part of a date in custody counts as a day. A transfer date is one day.
A day is credited to one case only, even if sentences are concurrent.
Cases are credited in order, from the first to the last.
Sentences begin on the hearing date, so it earns no credit.
