CREDIT FOR DAYS SERVED
Defendant:  Pat Doe
Hearing:    2026-07-30
In custody: 210 days (210 credited, 0 not credited)
Final date: 2026-07-30

FOR THE JUDGE
None.

SENTENCES
Case  Sentence               Days  Credit  Left  Begins       Ends
A     30 days                  30      30     0  time served  2026-07-30
B     30 days                  30      30     0  time served  2026-07-30
C     60 days after A and B    60      60     0  time served  2026-07-30
D     60 days after C          60      60     0  time served  2026-07-30
E     60 days after D          60      60     0  time served  2026-07-30

DAYS IN CUSTODY
From        To          Days  Held on  Outcome
2026-01-01  2026-01-30    30  B        not credited: other days cover the whole term
                              E        credited
2026-01-31  2026-03-01    30  A        not credited: other days cover the whole term
                              C        credited
                              D        not credited: other days cover the whole term
2026-03-02  2026-03-31    30  A        not credited: other days cover the whole term
                              C        not credited: other days cover the whole term
                              E        credited
2026-04-01  2026-04-30    30  B        not credited: other days cover the whole term
                              D        credited
2026-05-01  2026-05-30    30  A        credited
                              B        credited
                              E        not credited: other days cover the whole term
2026-05-31  2026-06-29    30  C        credited
2026-06-30  2026-07-29    30  A        not credited: other days cover the whole term
                              D        credited

EXPLAINED GAPS
None.

EXCLUDED DATES
None.

LOCAL RULES
Any part of a date in custody counts as a day. A transfer date is one day.
Concurrent sentences can share a day. Consecutive sentences can't.
Cases are credited in order, from the first to the last.
Sentences begin on the hearing date, so it earns no credit.
