CREDIT FOR DAYS SERVED
Defendant:  Pat Doe
Hearing:    2026-06-01
In custody: 93 days (92 credited, 1 not credited)
Final date: 2026-07-28

FOR THE JUDGE
None.

SENTENCES
Case  Sentence  Days  Credit  Left  Begins       Ends
7a    60 days     60      60     0  time served  2026-06-01
7b    60 days     60      60     0  time served  2026-06-01
7c    60 days     60      60     0  time served  2026-06-01
7d    60 days     60      60     0  time served  2026-06-01
7e    60 days     60      60     0  time served  2026-06-01
9a    90 days     90      32    58  2026-06-01   2026-07-28
9b    90 days     90      32    58  2026-06-01   2026-07-28
9c    90 days     90      32    58  2026-06-01   2026-07-28
9d    90 days     90      32    58  2026-06-01   2026-07-28
9e    90 days     90      32    58  2026-06-01   2026-07-28
Counts of CR-7: 7a, 7b, 7c, 7d, 7e.
Counts of CR-9: 9a, 9b, 9c, 9d, 9e.

DAYS IN CUSTODY
From        To          Days  Held on  Outcome
2026-03-01  2026-04-29    60  7a       credited
                              7b       credited
                              7c       credited
                              7d       credited
                              7e       credited
                              9a       not credited: already counted toward 7a
                              9b       not credited: already counted toward 7a
                              9c       not credited: already counted toward 7a
                              9d       not credited: already counted toward 7a
                              9e       not credited: already counted toward 7a
2026-04-30  2026-05-31    32  7a       not credited: other days cover the whole term
                              7b       not credited: other days cover the whole term
                              7c       not credited: other days cover the whole term
                              7d       not credited: other days cover the whole term
                              7e       not credited: other days cover the whole term
                              9a       credited
                              9b       credited
                              9c       credited
                              9d       credited
                              9e       credited
2026-06-01  2026-06-01     1  7a       not credited: sentences begin on the hearing date
                              7b       not credited: sentences begin on the hearing date
                              7c       not credited: sentences begin on the hearing date
                              7d       not credited: sentences begin on the hearing date
                              7e       not credited: sentences begin on the hearing date
                              9a       not credited: sentences begin on the hearing date
                              9b       not credited: sentences begin on the hearing date
                              9c       not credited: sentences begin on the hearing date
                              9d       not credited: sentences begin on the hearing date
                              9e       not credited: sentences begin on the hearing date

EXPLAINED GAPS
None.

EXCLUDED DATES
None.

LOCAL RULES
Any part of a date in custody counts as a day. A transfer date is one day.
A day is credited to one case only, even if sentences are concurrent.
Cases are credited in order, from the first to the last.
Sentences begin on the hearing date, so it earns no credit.
